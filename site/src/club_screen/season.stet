// Every lifter's weeks, from this one to the end of the season, and what each week costs.
import fields
import icons { Icon }
import extra/data_table
import ../career
import ../rules/budget { budget }
import ../rules/calendar { Week, week_in_season }
import ../rules/forecast { season_forecast }
import ../rules/lifter { Lifter }
import ../rules/people { Person }
import ../rules/training { Plan, Template, saturday }
import ../words { back_to_back, dollars, kg }
import ./plan_controls { Legend }
import ./week_editor { Beats, WeekEditor }

data Row { week: Int, bill: Int, left: Int }

Row is fields.Fields

pub view Season(edit in_notebook: Person) {
  live lifters = career.game.club.lifters
  live expected = @lifters.map(lifter => season_forecast(career.game, lifter))
  live names = @lifters.map(
    it => data_table.column(it.person.name, it.person.first_name, sortable: false, has_data: false)
  )
  live columns = [data_table.column("week", "Week", sortable: false)]
    + @names
    + [data_table.column("bill", "Money", sortable: false, numeric: true)]
  live rows = budget(career.game).map(it => Row { week: it.week, bill: it.bill, left: it.left })
  live table = data_table.table(@rows, row => "{row.week}", @columns)

  // The chosen lifter's plan for this week is open for changes, under that week's row.
  var open_week: Week? = none

  fn open(person: Person, week: Week) {
    @in_notebook = person
    @open_week = week
    Window.focus("week-editor")
    Window.scroll_into_view("week-editor")
  }

  fn close(week: Week) {
    @open_week = none
    Window.focus(cell_id(@in_notebook, week))
  }

  // The arrow keys are a quicker way across the table than Tab.
  fn go_to(at: Int, week: Int) {
    lifter = @lifters.get(at) else return
    if career.game.weeks_left().first_where(it => it == week) is some(found) {
      Window.focus(cell_id(lifter.person, found))
    }
  }

  <p class="hint">
    "Saturday's forecast for each week, and the cash that's left if nothing is won. Pick a lifter's week to plan it, or to book its meet."
  </p>
  <data_table.Table
    table={@table}
    label="The rest of the season"
    cards={false}
    class="season"
    class.crowded={@lifters.size > 3}
    tabindex="-1"
  >
    view row(index, row) {
      <data_table.TableRow table={@table} index={index} row={row}>
        view cell(record, field) {
          week = record.week
          if field == "week" {
            <WeekHeading week={week}/>
          } else if field == "bill" {
            <Money row={record}/>
          } else if @lifters.find_where(it => it.person.name == field) is some(at) {
            person = @lifters[at].person
            is_open = @open_week == week and @in_notebook == person
            <WeekCell
              lifter={@lifters[at]}
              week={week}
              forecast={@expected[at].saturday(week).total}
              aria-expanded={is_open}
              on.click={if is_open { close(week) } else { open(person, week) }}
              on.keydown.left.prevent={go_to(at - 1, week)}
              on.keydown.right.prevent={go_to(at + 1, week)}
              on.keydown.up.prevent={go_to(at, week - 1)}
              on.keydown.down.prevent={go_to(at, week + 1)}
            />
          }
        }
      </data_table.TableRow>
      if @open_week == row.record.week
          and @lifters.find_where(it => it.person == @in_notebook) is some(at) {
        <tr class="editing">
          <td colspan={@columns.size}>
            <WeekEditor
              lifter={@lifters[at]}
              week={row.record.week}
              forecast={@expected[at].saturday(row.record.week).total}
              on.close={close(row.record.week)}
            />
          </td>
        </tr>
      }
    }
  </data_table.Table>
  <Legend hint="A star is a meet, and a dashed week is pencilled."/>
}

fn cell_id(person: Person, week: Week) -> HtmlName { "cell-{person.name}-{week_in_season(week)}" }

view WeekHeading(week: Week) {
  <div class="heading" id="heading-{week_in_season(week)}" class.now={week == career.game.week}>
    <b class="figure">{week_in_season(week)}</b>
    if career.game.trip_for(week) is some(trip) {
      <span>
        {trip.meet.title}
        if trip.meet.hours_away > 0 and not trip.party.is_empty() {
          <small>" by {trip.travel.title.lower_ascii()}"</small>
        }
      </span>
    } else {
      <small>"No meet"</small>
    }
  </div>
}

view Money(row: Row) {
  <div class="money" id="money-{week_in_season(row.week)}">
    <small>
      if row.bill == 0 { "Costs nothing" } else { "Costs " <b>{dollars(row.bill)}</b> }
    </small>
    if row.left < 0 {
      <strong class="danger">"{dollars(-row.left)} short"</strong>
    } else {
      <span>"{dollars(row.left)} left"</span>
    }
  </div>
}

view WeekCell(lifter: Lifter, week: Week, forecast: Int, ...button) {
  live person = lifter.person
  live plan = career.game.plan_for(lifter, week)
  live meet = if career.game.is_going(@person, week) {
    career.game.trip_for(week)?.meet
  } else {
    none
  }
  live is_pencilled = career.game.is_pencilled(lifter, week)

  <button
    id={cell_id(@person, week)}
    class="plain cell"
    class.going={@meet is not none}
    class.pencilled={@is_pencilled}
    aria-label="{@person.first_name}, week {week_in_season(week)}"
    aria-describedby="about-{@person.name}-{week}"
    ...
  >
    <span id="about-{@person.name}-{week}" class="about">
      <small class="who">{@person.first_name}</small>
      <b class="figure total">{kg(forecast)}</b>
      <DayLetters plan={@plan} has_meet={@meet is not none}/>
      // This line is always there, or the editor would move under the pointer when a day is
      // changed.
      <small class="plan">
        if @is_pencilled {
          <Icon name={icons.pencil}/><span class="sr-only">"Pencilled: "</span>
        }
        if @is_pencilled or week == career.game.week {
          {Template.all.first_where(it => it.plan == @plan)?.title else "By day"}
        } else {
          "Usual"
        }
      </small>
      if @meet is some(today) { <Beats meet={today} week={week} forecast={forecast}/> }
      if career.game.is_back_to_back(lifter, week) { <small class="worn">{back_to_back}</small> }
    </span>
  </button>
}

view DayLetters(plan: Plan, has_meet: Bool) {
  live titles =
    List.filled_by(6, day => if day == saturday and has_meet { "Meet" } else { plan[day].title })

  <span class="days" role="img" aria-label={@titles.join(", ")}>
    for day, session in plan key day {
      if day == saturday and has_meet {
        <span class="day-meet">"★"</span>
      } else {
        <span class="day-{session.name}">{session.title.first_bytes(1)}</span>
      }
    }
  </span>
}
