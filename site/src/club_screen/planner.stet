// Each lifter's six days.
import ../career
import ../rules/lifter { Lifter }
import ../rules/training { Session, Template, Weekday }
import ../words { dollars, kg, weekdays }

pub view Planner() {
  <fieldset class="planner" aria-label="This week's training" disabled={career.train.running}>
    <div class="heads eyebrow" aria-hidden="true">
      for name in weekdays { <span>{name.first_bytes(3)}</span> }
    </div>
    for lifter in career.game.club.lifters key lifter.person { <LifterWeek lifter={lifter}/> }
    <Legend/>
  </fieldset>
}

view LifterWeek(lifter: Lifter) {
  live name = lifter.person.first_name

  <div class="lifter" id="plan-{lifter.person.name}">
    <div class="who">
      <h3>{@name}</h3>
      <small class="reading">"{kg(lifter.reading())} today"</small>
    </div>
    <div class="days">
      for day in 0..6 { <DayButton lifter={lifter} day={day}/> }
    </div>
    <div class="shortcuts">
      for template in Template.all {
        <button
          class="ghost small"
          aria-label="{template.title} week for {@name}"
          aria-pressed={lifter.plan == template.plan}
          on.click={career.set_plan(lifter.person, template.plan)}
        >
          {template.title}
        </button>
      }
    </div>
  </div>
}

view DayButton(lifter: Lifter, day: Weekday) {
  live session = lifter.plan[day]

  fn change_session() {
    var plan = lifter.plan
    plan[day] = Session.all[(Int(@session) + 1) % Session.all.size]
    career.set_plan(lifter.person, plan)
  }

  <button
    class="plain day day-{@session.name}"
    class.now={career.day_shown == day}
    aria-label="{lifter.person.first_name}, {weekdays[day]}: {@session.title}"
    on.click={change_session()}
  >
    {@session.title}
  </button>
}

view Legend() {
  <ul class="legend">
    <li>"Click a day to change it."</li>
    for session in Session.all {
      <li class="key day-{session.name}">
        <b>
          {session.title} if session.price > 0 { " {dollars(session.price)}" }
        </b>
        " {session.effect}"
      </li>
    }
  </ul>
}
