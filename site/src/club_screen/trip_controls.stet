// The controls for who goes to a week's meet and how, which this Saturday and "Season" share.
import ../career
import ../rules/calendar { Travel, Week }
import ../rules/lifter { Lifter }
import ../rules/week { Trip, most_entries }
import ../words { back_to_back, dollars }

// Both sets can be on the page at once, so each has its own group of radio buttons, and the labels
// under "Season" name their meet.
pub table Panel | radio_group: Literal | names_meet: Bool {
  saturday      | "travel"             | false
  season        | "season-travel"      | true
}

pub view TripControls(trip: Trip, week: Week, panel: Panel) {
  live verb = if week == career.game.week { "Enter" } else { "Book" }
  live purpose = if panel.names_meet { " for the {trip.meet.title}" } else { "" }

  <fieldset aria-label="Who goes" disabled={career.train.running}>
    <span class="eyebrow">
      {@verb} if career.game.club.lifters.size > most_entries { " up to {most_entries}" }
    </span>
    <div class="choices">
      for lifter in career.game.club.lifters key lifter.person {
        <Entry
          lifter={lifter}
          trip={trip}
          week={week}
          label="{@verb} {lifter.person.first_name}{@purpose}"
        />
      }
      for lifter in career.game.club.lifters key lifter.person {
        if career.game.is_back_to_back(lifter, week) {
          <small class="worn">
            <b>{lifter.person.first_name}</b>" "<span>{back_to_back}</span>
          </small>
        }
      }
    </div>
  </fieldset>
  if trip.meet.hours_away > 0 {
    <fieldset aria-label="How they travel" disabled={career.train.running}>
      <span class="eyebrow">"Travel"</span>
      <div class="choices">
        for travel in Travel.all {
          <TravelChoice
            travel={travel}
            trip={trip}
            week={week}
            group={panel.radio_group}
            purpose={@purpose}
          />
        }
        <small class="comfort">"{comfort(trip.travel)} The fare is for each lifter."</small>
      </div>
    </fieldset>
  }
}

view Entry(lifter: Lifter, trip: Trip, week: Week, label: Str) {
  live is_entered = trip.party.has(lifter.person)

  <label>
    <input
      type="checkbox"
      aria-label={label}
      checked={@is_entered}
      disabled={not @is_entered and trip.party.size >= most_entries}
      on.change={career.set_going(lifter.person, week, checked)}
    />
    {lifter.person.first_name}
  </label>
}

table comfort(travel: Travel) -> Str {
  :van   => "Cramped, and tiring."
  :train => "Less than half as tiring as the van."
  :hotel => "Go early and sleep there, which doesn't tire at all."
}

view TravelChoice(travel: Travel, trip: Trip, week: Week, group: Literal, purpose: Str) {
  live words = "{travel.title} {dollars(trip.meet.fare(travel))}"

  <label>
    <input
      type="radio"
      name={group}
      aria-label="{@words}{purpose}"
      checked={trip.travel == travel}
      on.change={career.set_travel(week, travel)}
    />
    {@words}
  </label>
}
