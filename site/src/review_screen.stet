// The end of a season, and after the third, of the career.
import ./career
import ./drawing/figure { Portrait }
import ./drawing/gym { GymScene }
import ./rules/books { Placing }
import ./rules/calendar { season_of }
import ./rules/lifter { Lifter }
import ./rules/review { best_total, has_competed, in_season, review }
import ./words { dollars, ordinal, speed_words, tiring_words }

pub view ReviewScreen() {
  live season = season_of(career.game.week)
  live is_over = career.game.is_over()
  live all = career.game.club.books.placings
  live placings = if @is_over { @all } else { in_season(@all, @season) }
  live summary = review(@placings)

  <main class="review">
    <div class="scene">
      <GymScene
        club={career.game.club}
        day={none}
        is_celebrating={@summary.at_nationals?.place == 1}
      />
    </div>
    <header>
      <p class="eyebrow">
        if @is_over { "After three seasons" } else { "The end of season {@season}" }
      </p>
      <h2>{headline(@summary.at_nationals)}</h2>
    </header>
    <dl>
      <div><dt>"Prize money"</dt><dd class="figure">{dollars(@summary.won)}</dd></div>
      <div><dt>"Meets entered"</dt><dd class="figure">{@summary.meets}</dd></div>
      <div><dt>"Meets won"</dt><dd class="figure">{@summary.wins}</dd></div>
    </dl>
    <ul>
      for lifter in career.game.club.lifters key lifter.person {
        <Report lifter={lifter} placings={@placings} tells_all={@is_over}/>
      }
    </ul>
    if @is_over {
      <button class="primary" on.click={await career.start_over(career.saves_seen)}>
        "Start a new career"
      </button>
    } else {
      <button class="primary" on.click={await career.start_season()}>
        "Start season {@season + 1}"
      </button>
    }
  </main>
}

fn headline(at_nationals: Placing?) -> Text {
  best = at_nationals else return "No place at the Nationals"
  name = best.person.full_name()
  place = best.place else panic("a review only holds a result that has a place")
  if place == 1 { "{name}, national champion" } else { "{name}, {ordinal(place)} at the Nationals" }
}

// A lifter's true rates are only told once the career is over.
view Report(lifter: Lifter, placings: List<Placing>, tells_all: Bool) {
  live rates = lifter.rates

  <li>
    <Portrait person={lifter.person} mood={:glad}/>
    <div>
      <h3>{lifter.person.full_name()}</h3>
      <p class="best">
        if best_total(placings, lifter.person) is some(total) {
          "Best total {total} kg"
        } else if has_competed(placings, lifter.person) {
          "No total"
        } else {
          "Didn't compete"
        }
      </p>
      if tells_all {
        <p class="truth muted">
          "Gains {speed_words[@rates.gain - 1]}, tires {tiring_words[@rates.tiring - 1]}, recovers {speed_words[@rates.recovery - 1]}."
          if lifter.guess == @rates { <b class="success">" You had it exactly."</b> }
        </p>
      }
    </div>
  </li>
}
