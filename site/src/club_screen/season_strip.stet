// The twelve weeks of this season, with each meet's top prize or the club's best place in it.
import ../career
import ../rules/calendar { Meet, Week, meet_in, weeks_per_season }
import ../words { dollars, ordinal }
import ./saturday { field_range, whereabouts }

// In pixels.
const average_week_width = 96

pub view SeasonStrip() {
  live first = career.game.week / weeks_per_season * weeks_per_season

  // On a phone the strip scrolls sideways, and has to keep this week in sight.
  task follow_the_week {
    restart on career.game.week

    await next_draw()
    Window.scroll("season-strip", max(0, career.game.week - @first - 1) * average_week_width, 0)
  }

  <ol id="season-strip" aria-label="This season's meets">
    for week in @first..@first + weeks_per_season {
      <li
        class.past={week < career.game.week}
        class.free={meet_in(week) is none}
        aria-current={if week == career.game.week { "step" } else { none }}
      >
        <small>{week - @first + 1}</small>
        if meet_in(week) is some(meet) { <Fixture meet={meet} week={week}/> }
      </li>
    }
  </ol>
}

view Fixture(meet: Meet, week: Week) {
  live placings = career.game.club.books.placings.filter(placing => placing.week == week)

  <span class="title">{meet.title}</span>
  <b class="figure purse" tabindex="0" data-tip="{meet.title}: {details(meet, week)}">
    if week >= career.game.week {
      {dollars(meet.prize(1))}
    } else if @placings.filter_map(placing => placing.place).min() is some(place) {
      {ordinal(place)}
    } else if @placings.is_empty() {
      "Skipped"
    } else {
      "Out"
    }
  </b>
}

fn details(meet: Meet, week: Week) -> Text {
  "{whereabouts(meet)} The field totals about {field_range(meet, week)}."
}
