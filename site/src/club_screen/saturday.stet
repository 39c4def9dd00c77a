// This week's meet: what it pays, who'll be there, and whom to send.
import ../career
import ../rules/calendar { meet_in }
import ../rules/rivals { field_range, field_totals }
import ../rules/week { Trip }
import ../words { dollars, kg_range, ordinal, whereabouts }
import ./trip_controls { TripControls }

pub view Saturday() {
  live meet = career.game.trip?.meet

  <section class="panel saturday" aria-label="This Saturday">
    <header>
      <h2 id="this-saturday" tabindex="-1">{@meet?.title else "No meet this week"}</h2>
      if @meet is some(meet) { <p id="whereabouts" class="muted">{whereabouts(meet)}</p> }
    </header>
    if career.game.trip is some(trip) { <Entries trip={trip}/> } else { <FreeWeek/> }
  </section>
}

view FreeWeek() {
  // A season ends with a meet, so a free week always has a week after it.
  live next_week = career.game.week + 1

  if meet_in(@next_week) is some(meet) {
    <p>
      "It's a week to build. Next Saturday is the {meet.title}, where the field totals about {kg_range(field_range(meet, @next_week))}."
    </p>
  }
}

view Entries(trip: Trip) {
  <ol class="stakes" aria-label="Prizes, and what the five rivals can total">
    for at, total in field_totals(trip.meet, career.game.week) key at {
      <li>
        <span>
          <small>"{ordinal(at + 1)} "</small>
          <b class="figure">{dollars(trip.meet.prize(at + 1))}</b>
        </span>
        <small class="rival">"beat {total} kg"</small>
      </li>
    }
  </ol>
  <TripControls trip={trip} week={career.game.week} panel={:saturday}/>
}
