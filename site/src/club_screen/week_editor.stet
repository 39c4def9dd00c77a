// Changes one lifter's plan for one week of the season, and who goes to that week's meet.
import ../career
import ../rules/calendar { Meet, Week, week_in_season }
import ../rules/lifter { Lifter }
import ../rules/rivals { field_totals, rivals_beaten }
import ../words { kg, meet_details }
import ./plan_controls { DayButtons, DayNames, Shortcuts }
import ./trip_controls { TripControls }

pub view WeekEditor(lifter: Lifter, week: Week, forecast: Int, on.close) {
  live trip = career.game.trip_for(week)
  live title = "{lifter.person.first_name}'s week {week_in_season(week)}"

  <section id="week-editor" tabindex="-1" aria-label={@title} on.keydown.escape={on.close()}>
    <header>
      <h3>{@title}</h3>
      <p role="status">
        "Saturday " <b class="figure">{kg(forecast)}</b>
        if @trip is some(trip) and trip.party.has(lifter.person) {
          " " <Beats meet={trip.meet} week={week} forecast={forecast}/>
        }
      </p>
    </header>
    <fieldset class="plan" aria-label="Training" disabled={career.train.running}>
      <DayNames/>
      <DayButtons lifter={lifter} week={week}/>
      <Shortcuts lifter={lifter} week={week}/>
    </fieldset>
    if @trip is some(trip) {
      <div class="meet">
        <MeetFacts meet={trip.meet} week={week}/>
        <TripControls trip={trip} week={week} panel={:season}/>
      </div>
    }
    <button class="small done" on.click={on.close()}>"Done"</button>
  </section>
}

view MeetFacts(meet: Meet, week: Week) {
  <p class="facts">{meet_details(meet, week)}</p>
}

pub view Beats(meet: Meet, week: Week, forecast: Int) {
  live field = field_totals(meet, week)

  <small class="beats">"Beats {rivals_beaten(@field, forecast)} of {@field.size}"</small>
}
