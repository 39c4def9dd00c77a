// The controls for one lifter's plan in one week, which "Training" and "Season" share.
import ../career
import ../rules/calendar { Week, week_in_season }
import ../rules/lifter { Lifter }
import ../rules/training { Session, Template, Weekday, saturday }
import ../words { dollars, weekdays }

pub view DayNames() {
  <div class="heads eyebrow" aria-hidden="true">
    for name in weekdays { <span>{name.first_bytes(3)}</span> }
  </div>
}

pub view DayButtons(lifter: Lifter, week: Week) {
  <div class="days">
    for day in 0..6 {
      if day == saturday and career.game.is_going(lifter.person, week) {
        <span class="day day-meet">"Meet"</span>
      } else {
        <DayButton lifter={lifter} week={week} day={day}/>
      }
    }
  </div>
}

view DayButton(lifter: Lifter, week: Week, day: Weekday) {
  live plan = career.game.plan_for(lifter, week)
  live session = @plan[day]

  fn change_session() {
    var changed = copy @plan
    changed[day] = Session.all[(Int(@session) + 1) % Session.all.size]
    career.set_plan(lifter.person, week, changed)
  }

  <button
    class="plain day day-{@session.name}"
    class.now={week == career.game.week and career.day_shown == day}
    aria-label="{lifter.person.first_name}, {weekdays[day]}: {@session.title}"
    on.click={change_session()}
  >
    {@session.title}
  </button>
}

pub view Shortcuts(lifter: Lifter, week: Week) {
  live name = lifter.person.first_name
  live is_later = week > career.game.week
  live is_pencilled = career.game.is_pencilled(lifter, week)
  live follows_usual = @is_later and not @is_pencilled

  // This week only offers "Usual" if it was pencilled, but the button mustn't go with the focus.
  // In a meet week it does go, since on a phone it has a line to itself. If that closed up as the
  // focus left, the next tap would miss.
  var has_focus_on_usual = false

  // The row takes the focus from a button that goes.
  <div class="shortcuts" role="group" aria-label="{@name}'s plan" tabindex="-1">
    for template in Template.all {
      <button
        class="ghost small"
        aria-label="{template.title} week for {@name}"
        aria-pressed={not @follows_usual and career.game.plan_for(lifter, week) == template.plan}
        on.click={career.set_plan(lifter.person, week, template.plan)}
      >
        {template.title}
      </button>
    }
    if @is_later {
      <button
        class="ghost small"
        aria-label="Copy week {week_in_season(week - 1)} for {@name}"
        on.click={career.set_plan(lifter.person, week, career.game.plan_for(lifter, week - 1))}
      >
        "Copy week {week_in_season(week - 1)}"
      </button>
    }
    if career.game.can_make_usual(lifter, week) {
      <button
        class="ghost small"
        aria-label="Make usual for {@name}"
        aria-pressed={career.game.is_usual(lifter, week)}
        on.click={career.make_usual(lifter.person, week)}
      >
        "Make usual"
      </button>
    }
    if @is_later or @is_pencilled or @has_focus_on_usual {
      <button
        class="ghost small"
        aria-label="Usual week for {@name}"
        aria-pressed={not @is_pencilled}
        on.click={career.rub_out(lifter.person, week)}
        on.focusin={@has_focus_on_usual = not career.game.is_entered(lifter.person)}
        on.focusout={@has_focus_on_usual = false}
      >
        "Usual"
      </button>
    }
    if @is_pencilled and not @is_later {
      <small class="pencil">"Pencilled, for this week only"</small>
    }
  </div>
}

pub view Legend(hint: Str) {
  <ul class="legend">
    <li>{hint}</li>
    for session in Session.all {
      <li class="key day-{session.name}">
        <b>
          {session.title} if session.price > 0 { " {dollars(session.price)}" }
        </b>
        " {session.effect}"
      </li>
    }
  </ul>
}
