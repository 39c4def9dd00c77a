// A lifter, drawn with their feet at the origin.
import ../rules/card { Kilos }
import ../rules/people { Person, Team }
import ./barbell { Barbell, drop_at, sag }
import ./pose { Mood, Pose }

type Haircut = crop | bun | curls | bob | beard | pigtails

data Look { skin: Literal, hair: Literal, cut: Haircut }

const pale = "#f1c6a4"
const tan = "#d9a273"
const brown = "#a96c45"
const deep = "#7b4a2e"

table look_of(person: Person) -> Look {
  :ada    => Look { skin: deep, hair: "#1d1512", cut: :curls }
  :bruno  => Look { skin: pale, hair: "#a4501f", cut: :beard }
  :mei    => Look { skin: "#ebbf92", hair: "#1d1a1f", cut: :bun }
  :tomas  => Look { skin: tan, hair: "#3d2a1c", cut: :crop }
  :imani  => Look { skin: brown, hair: "#241812", cut: :pigtails }
  :sigrid => Look { skin: pale, hair: "#e6c36a", cut: :bob }
  :pip    => Look { skin: pale, hair: "#c9682b", cut: :curls }
  :dot    => Look { skin: pale, hair: "#b9b4ad", cut: :bun }
  :ravi   => Look { skin: brown, hair: "#1d1512", cut: :crop }
  :gwen   => Look { skin: pale, hair: "#6b3f22", cut: :pigtails }
  :hal    => Look { skin: tan, hair: "#8d8880", cut: :beard }
  :noor   => Look { skin: tan, hair: "#1d1a1f", cut: :bob }
  :ivo    => Look { skin: pale, hair: "#d8b765", cut: :crop }
  :cleo   => Look { skin: brown, hair: "#4a2617", cut: :curls }
  :emeka  => Look { skin: deep, hair: "#1d1512", cut: :beard }
  :runa   => Look { skin: pale, hair: "#b5452a", cut: :bun }
  :jun    => Look { skin: "#ebbf92", hair: "#1d1a1f", cut: :crop }
  :magda  => Look { skin: pale, hair: "#4a2f22", cut: :bob }
  :viktor => Look { skin: pale, hair: "#2b2320", cut: :beard }
}

pub table singlet(team: Team) -> Literal {
  :ours    => "#d63c30"
  :docks   => "#2f6fc4"
  :college => "#8a56b8"
  :pit     => "#e0a526"
  :army    => "#4f8a52"
}

// With `kilos`, they have a bar.
pub view Figure(person: Person, pose: Pose, kilos: Kilos? = none) {
  live look = look_of(person)
  live holds_bar = (pose.hand.up - pose.bar).abs() < 1.0
  live grip_drop = if kilos is some(load) and @holds_bar {
    drop_at(pose.hand.out, sag(pose, load))
  } else {
    0.0
  }

  <g stroke-linecap="round" stroke-linejoin="round">
    for side in [-1, 1] {
      <g transform="scale({side} 1)">
        <Leg pose={pose} skin={@look.skin} kit={singlet(person.team)}/>
      </g>
    }
    <Torso pose={pose} skin={@look.skin} kit={singlet(person.team)}/>
    for side in [-1, 1] {
      <g transform="scale({side} 1)" fill="none" stroke={@look.skin}>
        <path
          d="M 21 {4.0 - pose.shoulders} L {pose.elbow.out} {-pose.elbow.up}"
          stroke-width="14"
        />
        <path
          d="M {pose.elbow.out} {-pose.elbow.up} L {pose.hand.out} {@grip_drop - pose.hand.up}"
          stroke-width="10"
        />
      </g>
    }
    <g transform="translate(0 {-pose.shoulders - 19.0})"><Head look={@look} mood={pose.mood}/></g>
    if kilos is some(load) { <Barbell pose={pose} kilos={load}/> }
    for side in [-1.0, 1.0] key side < 0.0 {
      <circle
        cx={side * pose.hand.out}
        cy={@grip_drop - pose.hand.up}
        r="6"
        fill={@look.skin}
        stroke="rgb(0 0 0 / 0.18)"
      />
    }
  </g>
}

view Leg(pose: Pose, skin: Literal, kit: Literal) {
  // The knees go out as the hips come down.
  live depth = max(0.0, 86.0 - pose.hips)
  live knee = "{pose.feet - 1.0 + @depth * 0.3} {-46.0 + @depth * 0.1}"
  live mid_thigh =
    "{(9.0 + pose.feet + @depth * 0.3) / 2.0} {(-46.0 + @depth * 0.1 - pose.hips) / 2.0}"

  <g fill="none">
    <path d="M {@knee} L {pose.feet} -9" stroke={skin} stroke-width="13"/>
    <path d="M 10 {-pose.hips} L {@knee}" stroke={skin} stroke-width="18"/>
    <path d="M 10 {-pose.hips} L {@mid_thigh}" stroke={kit} stroke-width="21"/>
    <path d="M {@knee} v 2" stroke="#2b2724" stroke-width="17"/>
    <path
      d="M {pose.feet - 7.0} 0 v -11 h 13 l 8 7 v 4 z"
      fill="#f6efe2"
      stroke="rgb(0 0 0 / 0.35)"
    />
  </g>
}

view Torso(pose: Pose, skin: Literal, kit: Literal) {
  live top = -pose.shoulders
  live waist = -pose.hips - 11.0

  <path d="M 0 {@top - 12.0} V {@top} M -19 {@top + 5.0} H 19" stroke={skin} stroke-width="15"/>
  <path d="M -23 {@top + 4.0} H 23 L 18 {@waist} H -18 z" fill={skin}/>
  <path
    d="M -17 {@top - 2.5} h 6 q 11 24 22 0 h 6 q 0 14 6 19 L 19 {-pose.hips + 6.0} H -19 L -23 {@top + 16.5} q 6 -5 6 -19 z"
    fill={kit}
  />
  <rect x="-21" y={@waist - 4.0} width="42" height="8" rx="2" fill="#3a2a20"/>
  <rect x="-3.5" y={@waist - 3.0} width="7" height="6" rx="1" fill="#d9c9a3"/>
}

view Head(look: Look, mood: Mood) {
  <g fill={look.hair}>
    match look.cut {
      :curls => <path d="M -15 6 a 8 8 0 0 1 -2 -14 a 9 9 0 0 1 9 -10 a 10 10 0 0 1 16 0 a 9 9 0 0 1 9 10 a 8 8 0 0 1 -2 14 z"/>
      :bun => <circle cy="-17" r="6.5"/>
      :bob => <path d="M -17 11 V -2 a 17 15 0 0 1 34 0 V 11 z"/>
      :pigtails => <path d="M -17 -14 a 6 6 0 1 0 0.1 0 M 17 -14 a 6 6 0 1 0 0.1 0"/>
      :crop | :beard => {}
    }
    <ellipse rx="13" ry="14" fill={look.skin}/>
    <path d="M -13.5 -1 C -15 -20 15 -20 13.5 -1 Q 10 -9 2 -8.5 Q -9 -9 -13.5 -1"/>
    if look.cut == :beard {
      <path d="M -13 1 Q -12 17 0 17 Q 12 17 13 1 Q 9 6 0 3.5 Q -9 6 -13 1"/>
    }
  </g>
  <g fill="none" stroke="#211c18" stroke-width="1.5" stroke-linecap="round">
    match mood {
      :calm => <path d="M -5 -2 v 2 M 5 -2 v 2 M -3 7.5 q 3 1.5 6 0"/>
      :straining => {
        <path d="M -8 -3 l 5 2 l -5 1.5 M 8 -3 l -5 2 l 5 1.5"/>
        <rect x="-5" y="5" width="10" height="4.5" rx="2" fill="white" stroke-width="1"/>
      }
      :glad => {
        <path d="M -7.5 0 q 2.5 -4 5 0 M 7.5 0 q -2.5 -4 -5 0"/>
        <path d="M -5 5.5 h 10 q -1 5 -5 5 q -4 0 -5 -5" fill="white" stroke-width="1"/>
      }
      :glum => <path d="M -7.5 0.5 l 4.5 -1.5 M 7.5 0.5 l -4.5 -1.5 M -3.5 9 q 3.5 -3 7 0"/>
    }
  </g>
}

// A head and shoulders, to go beside a name.
pub view Portrait(person: Person, mood: Mood = :calm) {
  <svg class="portrait" viewBox="-25 -26 50 50" aria-hidden="true">
    <ellipse cy="30" rx="24" ry="15" fill={singlet(person.team)}/>
    <ellipse cy="15" rx="8" ry="8" fill={look_of(person).skin}/>
    <Head look={look_of(person)} mood={mood}/>
  </svg>
}
