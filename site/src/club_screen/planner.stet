// The "Training" desk: each lifter's six days this week, and what they come to on Saturday.
import ../career
import ../drawing/figure { Portrait }
import ../rules/forecast { week_forecast }
import ../rules/lifter { Lifter }
import ../rules/people { Person }
import ../words { kg }
import ./plan_controls { DayButtons, DayNames, Legend, Shortcuts }

// Touching anything in a lifter's row opens their page of the notebook.
pub view Planner(edit in_notebook: Person) {
  <fieldset class="planner" aria-label="This week's training" disabled={career.train.running}>
    <DayNames/>
    for lifter in career.game.club.lifters key lifter.person {
      <div
        class="lifter"
        role="presentation"
        id="plan-{lifter.person.name}"
        class.chosen={@in_notebook == lifter.person}
        on.click={@in_notebook = lifter.person}
      >
        <LifterRow lifter={lifter} is_chosen={@in_notebook == lifter.person}/>
      </div>
    }
    <Legend hint="Click a day to change it."/>
  </fieldset>
}

view LifterRow(lifter: Lifter, is_chosen: Bool) {
  live name = lifter.person.first_name
  live expected = week_forecast(career.game, lifter).saturday(career.game.week)

  <button
    class="plain who"
    aria-label="{@name}'s log"
    aria-pressed={is_chosen}
    on.click={Window.scroll_into_view("log")}
  >
    <Portrait person={lifter.person}/>
    <span>
      <b class="figure name">{@name}</b>
      <small class="reading">"{kg(lifter.reading())} today"</small>
    </span>
  </button>
  <DayButtons lifter={lifter} week={career.game.week}/>
  <div class="outlook">
    <small>"Saturday"</small>
    <b class="figure forecast">{kg(@expected.total)}</b>
    <small class="tired">"{kg(@expected.fresh - @expected.total)} tired"</small>
  </div>
  <Shortcuts lifter={lifter} week={career.game.week}/>
}
