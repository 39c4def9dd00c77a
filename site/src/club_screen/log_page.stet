// One lifter's page in the notebook, where the coach works out what makes them tick.
import ../career
import ../drawing/log_chart { LogChart }
import ../rules/body { Level, Rates }
import ../rules/forecast { week_forecast }
import ../rules/lifter { Lifter }
import ../rules/notebook { best_fit, good_fits }
import ../rules/verdict { candidates, verdict }
import ../words { speed_words, tiring_words }

pub view LogPage(lifter: Lifter) {
  live expected = week_forecast(career.game, lifter)
  live miss = F64(@expected.sketch.miss()) / 1000.0
  live guess = lifter.guess

  // These try every guess, so they mustn't follow each move of a slider.
  live log = lifter.log
  live doses = @expected.doses
  live fits = good_fits(@log)
  live fitting = candidates(@fits, @log, @doses)

  fn set_guess(rates: Rates) { career.set_guess(lifter.person, rates) }

  <section class="panel log" id="log" aria-label="Notebook">
    <header>
      <h2>"{lifter.person.first_name}'s log"</h2>
      <ul class="keys">
        <li class="dot">"Morning total"</li>
        <li class="form">"Your guess"</li>
        <li class="fitness">"If not tired"</li>
      </ul>
    </header>
    <LogChart expected={@expected} name={lifter.person.first_name}/>
    <div class="dials">
      <Dial
        label="Gains"
        words={speed_words}
        level={@guess.gain}
        on.set={set_guess(Rates { ..@guess, gain: value })}
      />
      <Dial
        label="Tires"
        words={tiring_words}
        level={@guess.tiring}
        on.set={set_guess(Rates { ..@guess, tiring: value })}
      />
      <Dial
        label="Recovers"
        words={speed_words}
        level={@guess.recovery}
        on.set={set_guess(Rates { ..@guess, recovery: value })}
      />
    </div>
    <footer>
      <p id="fit">
        "Your line misses the dots by " <b>"{@miss.to_fixed(1)} kg"</b> ". "
        match verdict(@guess, @fitting) {
          :no_fit => <span>"Move the sliders to fit it."</span>
          :good_fit => <span class="success">"That's a good fit."</span>
          :loose_fit(lowest, highest) => <span class="loose">
            "That fits, but the log allows {lowest} to {highest} kg on Saturday."
          </span>
        }
      </p>
      if career.game.club.gym.has(:laptop) {
        <button class="small" on.click={set_guess(best_fit(@log))}>"Find the best fit"</button>
      }
    </footer>
  </section>
}

view Dial(label: Str, words: [Text], level: Level, on.set: Level) {
  <label>
    <span><b>{label}</b>" {words[level - 1]}"</span>
    <input
      type="range"
      min="1"
      max="5"
      aria-label={label}
      aria-valuetext={words[level - 1]}
      value={level}
      on.input={on.set(value)}
    />
  </label>
}
