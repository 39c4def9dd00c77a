// The club at home, with everything that it has bought.
import ../rules/club { Club }
import ../rules/lifter { Lifter }
import ../rules/training { Session, Weekday }
import ./figure { Figure }
import ./furniture { Equipment, Trophies }
import ./pose
import ./premises { Premises, home_name }

const width = 1200.0

// On a given day, each lifter acts out their session. Otherwise they stand ready.
pub view GymScene(club: Club, day: Weekday?, is_celebrating: Bool = false) {
  live count = F64(club.lifters.size)
  live size = min(1.12, 4.9 / @count)

  <svg
    class="gym"
    viewBox="0 0 {width} 340"
    role="img"
    aria-label="{club.lifters.size} lifters in {home_name(club.gym)}"
  >
    <Premises gym={club.gym}/>
    <Equipment gym={club.gym}/>
    <Trophies wins={club.books.placings.count(placing => placing.place == 1)}/>
    for at, lifter in club.lifters key lifter.person {
      <g transform="translate({width / 2.0 + (F64(at) - (@count - 1.0) / 2.0) * 245.0 * @size} 322) scale({@size})">
        <path d="M -108 -14 H 108 L 118 8 H -118 z" fill="#2b2724"/>
        <path d="M -54 -14 H 54 L 60 8 H -60 z" fill="#c99b5f"/>
        if is_celebrating {
          <Figure person={lifter.person} pose={pose.cheering}/>
        } else {
          <Training lifter={lifter} session={day.map(today => lifter.plan[today])}/>
        }
      </g>
    }
  </svg>
}

view Training(lifter: Lifter, session: Session?) {
  match session {
    none => <Figure person={lifter.person} pose={pose.standing} kilos={70}/>
    some(:light) => <Figure person={lifter.person} pose={pose.overhead(:snatch, 86.0)} kilos={40}/>
    some(:solid) => <Figure person={lifter.person} pose={pose.racked(86.0)} kilos={90}/>
    some(:heavy) => <Figure person={lifter.person} pose={pose.racked(38.0, flex: 1.4)} kilos={160}/>
    some(:rest | :massage) => {
      <path d="M -48 0 v -32 h -8 v -9 h 112 v 9 h -8 v 32 h -7 v -32 h -82 v 32 z" fill="#7a5636"/>
      <Figure person={lifter.person} pose={pose.sitting}/>
    }
  }
}
