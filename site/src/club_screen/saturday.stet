// This week's meet: what it pays, who'll be there, and whom to send.
import ../career
import ../rules/calendar { Meet, Travel, Week, meet_in }
import ../rules/lifter { Lifter }
import ../rules/rivals { field_totals }
import ../rules/week { Trip, most_entries }
import ../words { back_to_back, dollars, ordinal }

pub fn whereabouts(meet: Meet) -> Text {
  distance = if meet.hours_away == 0 {
    "A walk away"
  } else {
    "{meet.hours_away.with_noun("hour", "hours")} away"
  }

  if meet.fee == 0 {
    "{distance}, and free to enter."
  } else {
    "{distance}, and {dollars(meet.fee)} a lifter."
  }
}

pub fn field_range(meet: Meet, week: Week) -> Text {
  [strongest, .., weakest] = field_totals(meet, week) else panic("every meet has five rivals")
  "{weakest} to {strongest} kg"
}

pub view Saturday() {
  live meet = career.game.trip?.meet

  <section class="panel saturday" aria-label="This Saturday">
    <header>
      <h2 id="this-saturday" tabindex="-1">{@meet?.title else "No meet this week"}</h2>
      if @meet is some(meet) { <p id="whereabouts" class="muted">{whereabouts(meet)}</p> }
    </header>
    if career.game.trip is some(trip) { <Entries trip={trip}/> } else { <FreeWeek/> }
  </section>
}

view FreeWeek() {
  // A season ends with a meet, so a free week always has a week after it.
  live next_week = career.game.week + 1

  if meet_in(@next_week) is some(meet) {
    <p>
      "It's a week to build. Next Saturday is the {meet.title}, where the field totals about {field_range(meet, @next_week)}."
    </p>
  }
}

view Entries(trip: Trip) {
  <ol class="stakes" aria-label="Prizes, and what the five rivals can total">
    for at, total in field_totals(trip.meet, career.game.week) key at {
      <li>
        <span>
          <small>"{ordinal(at + 1)} "</small>
          <b class="figure">{dollars(trip.meet.prize(at + 1))}</b>
        </span>
        <small class="rival">"beat {total} kg"</small>
      </li>
    }
  </ol>
  <Party trip={trip} week={career.game.week}/>
}

// Who goes, and how. The season has a second set of these, whose labels name their meet.
pub view Party(trip: Trip, week: Week, names_meet: Bool = false) {
  live verb = if week == career.game.week { "Enter" } else { "Book" }
  live purpose = if names_meet { " for the {trip.meet.title}" } else { "" }

  <fieldset aria-label="Who goes" disabled={career.train.running}>
    <span class="eyebrow">
      {@verb} if career.game.club.lifters.size > most_entries { " up to {most_entries}" }
    </span>
    <div class="choices">
      for lifter in career.game.club.lifters key lifter.person {
        <Entry
          lifter={lifter}
          trip={trip}
          week={week}
          label="{@verb} {lifter.person.first_name}{@purpose}"
        />
      }
      for lifter in career.game.club.lifters key lifter.person {
        if career.game.is_back_to_back(lifter, week) {
          <small class="worn">
            <b>{lifter.person.first_name}</b>" "<span>{back_to_back}</span>
          </small>
        }
      }
    </div>
  </fieldset>
  if trip.meet.hours_away > 0 {
    <fieldset aria-label="How they travel" disabled={career.train.running}>
      <span class="eyebrow">"Travel"</span>
      <div class="choices">
        for travel in Travel.all {
          <TravelChoice travel={travel} trip={trip} week={week} purpose={@purpose}/>
        }
        <small class="comfort">"{comfort(trip.travel)} The fare is for each lifter."</small>
      </div>
    </fieldset>
  }
}

view Entry(lifter: Lifter, trip: Trip, week: Week, label: Str) {
  live is_entered = trip.party.has(lifter.person)

  <label>
    <input
      type="checkbox"
      aria-label={label}
      checked={@is_entered}
      disabled={not @is_entered and trip.party.size >= most_entries}
      on.change={career.set_going(lifter.person, week, checked)}
    />
    {lifter.person.first_name}
  </label>
}

table comfort(travel: Travel) -> Str {
  :van   => "Cramped, and tiring."
  :train => "Less than half as tiring as the van."
  :hotel => "Go early and sleep there, which doesn't tire at all."
}

view TravelChoice(travel: Travel, trip: Trip, week: Week, purpose: Str) {
  live words = "{travel.title} {dollars(trip.meet.fare(travel))}"

  <label>
    <input
      type="radio"
      name={if purpose.is_empty() { "travel" } else { "season-travel" }}
      aria-label="{@words}{purpose}"
      checked={trip.travel == travel}
      on.change={career.set_travel(week, travel)}
    />
    {@words}
  </label>
}
