// The chart of the chosen lifter's season, and the buttons that choose whose it is.
import ../career
import ../drawing/season_chart { Fixture, SeasonChart }
import ../rules/calendar { Week, meet_in }
import ../rules/forecast { season_forecast }
import ../rules/people { Person }
import ../rules/rivals { field_range }

fn fixture(week: Week) -> Fixture? {
  meet = try meet_in(week)
  Fixture { week, title: meet.title, field: field_range(meet, week) }
}

pub view SeasonForecast(edit in_notebook: Person, ...section) {
  live name = @in_notebook.first_name

  // Fields are slow to work out, so they mustn't follow every move of a slider.
  live meet_weeks =
    career.game.weeks_left().filter(week => career.game.is_going(@in_notebook, week))
  live meets = @meet_weeks.filter_map(fixture)

  <section id="season-forecast" aria-label="The season's forecast" ...>
    <header>
      <h2>"{@name}'s season"</h2>
      <ul class="keys">
        <li class="form">"Forecast"</li>
        <li class="meet">"Meet"</li>
        <li class="field">"Its field"</li>
      </ul>
    </header>
    if career.game.club.lifter(@in_notebook) is some(lifter) {
      <SeasonChart
        expected={season_forecast(career.game, lifter)}
        weeks={career.game.weeks_left()}
        meets={@meets}
        name={@name}
      />
    }
    <p class="caveat">"The further ahead, the rougher the forecast, even with a good fit."</p>
    <div class="names">
      for lifter in career.game.club.lifters key lifter.person {
        <button
          class="ghost small"
          aria-label="{lifter.person.first_name}'s season"
          aria-pressed={@in_notebook == lifter.person}
          on.click={@in_notebook = lifter.person}
        >
          {lifter.person.first_name}
        </button>
      }
    </div>
  </section>
}
