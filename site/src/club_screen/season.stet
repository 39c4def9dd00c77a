// Every lifter's weeks, from this one to the end of the season, and what each week costs.
import fields
import icons { Icon }
import extra/data_table
import ../career
import ../rules/budget { budget }
import ../rules/calendar { Meet, Week, week_in_season }
import ../rules/lifter { Lifter }
import ../rules/people { Person }
import ../rules/prospects { is_back_to_back, prospects, rivals_beaten }
import ../rules/rivals { field_totals }
import ../rules/training { Plan, Template, saturday }
import ../words { back_to_back, dollars, kg }

data Row { week: Int, bill: Int, left: Int }

Row is fields.Fields

pub view Season(edit in_notebook: Person) {
  live lifters = career.game.club.lifters
  live expected = @lifters.map(lifter => prospects(career.game, lifter))
  live names = @lifters.map(
    it => data_table.column(it.person.name, it.person.first_name, sortable: false, has_data: false)
  )
  live columns = [data_table.column("week", "Week", sortable: false)]
    + @names
    + [data_table.column("bill", "Money", sortable: false, numeric: true)]
  live rows = budget(career.game).map(it => Row { week: it.week, bill: it.bill, left: it.left })
  live table = data_table.table(@rows, row => "{row.week}", @columns)

  <data_table.Table
    table={@table}
    label="The rest of the season"
    cards={false}
    class="season"
    class.crowded={@lifters.size > 3}
  >
    view cell(row, field) {
      if field == "week" {
        <WeekHeading week={row.week}/>
      } else if field == "bill" {
        <Money row={row}/>
      } else if @lifters.find_where(it => it.person.name == field) is some(at) {
        <LifterWeek
          lifter={@lifters[at]}
          week={row.week}
          forecast={@expected[at].saturday(row.week)}
          on.click={@in_notebook = @lifters[at].person}
        />
      }
    }
  </data_table.Table>
}

view WeekHeading(week: Week) {
  <div class="heading" id="heading-{week_in_season(week)}" class.now={week == career.game.week}>
    <b class="figure">{week_in_season(week)}</b>
    if career.game.trip_for(week) is some(trip) {
      <span>
        {trip.meet.title}
        if trip.meet.hours_away > 0 and not trip.party.is_empty() {
          <small>" by {trip.travel.title.lower_ascii()}"</small>
        }
      </span>
    } else {
      <small>"No meet"</small>
    }
  </div>
}

view Money(row: Row) {
  <div class="money" id="money-{week_in_season(row.week)}">
    <small>
      if row.bill == 0 { "Costs nothing" } else { "Costs " <b>{dollars(row.bill)}</b> }
    </small>
    if row.left < 0 {
      <strong class="danger">"{dollars(-row.left)} short"</strong>
    } else {
      <span>"{dollars(row.left)} left"</span>
    }
  </div>
}

view LifterWeek(lifter: Lifter, week: Week, forecast: Int, ...button) {
  live person = lifter.person
  live plan = career.game.plan_for(lifter, week)
  live meet = if career.game.is_going(@person, week) {
    career.game.trip_for(week)?.meet
  } else {
    none
  }
  live is_pencilled = career.game.is_pencilled(lifter, week)

  <button
    id="cell-{@person.name}-{week_in_season(week)}"
    class="plain cell"
    class.going={@meet is not none}
    class.pencilled={@is_pencilled}
    aria-label="{@person.first_name}, week {week_in_season(week)}"
    aria-describedby="about-{@person.name}-{week}"
    ...
  >
    <span id="about-{@person.name}-{week}" class="about">
      <small class="who">{@person.first_name}</small>
      <b class="figure total">{kg(forecast)}</b>
      <Days plan={@plan} has_meet={@meet is not none}/>
      if @is_pencilled {
        <small class="plan">
          <Icon name={icons.pencil}/><span class="sr-only">"Pencilled: "</span>
          {Template.all.first_where(it => it.plan == @plan)?.title else "By day"}
        </small>
      }
      if @meet is some(today) { <Beats meet={today} week={week} forecast={forecast}/> }
      if is_back_to_back(career.game, lifter, week) { <small class="worn">{back_to_back}</small> }
    </span>
  </button>
}

view Days(plan: Plan, has_meet: Bool) {
  live titles =
    List.filled_by(6, day => if day == saturday and has_meet { "Meet" } else { plan[day].title })

  <span class="days" role="img" aria-label={@titles.join(", ")}>
    for day, session in plan key day {
      if day == saturday and has_meet {
        <span class="day-meet">"★"</span>
      } else {
        <span class="day-{session.name}">{session.title.first_bytes(1)}</span>
      }
    }
  </span>
}

view Beats(meet: Meet, week: Week, forecast: Int) {
  live field = field_totals(meet, week)

  <small class="beats">"Beats {rivals_beaten(@field, forecast)} of {@field.size}"</small>
}
