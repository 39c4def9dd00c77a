// Where the coach picks a weight.
import ../rules/advice { Choices, place_with, targets }
import ../rules/body { Grams }
import ../rules/card { Card, Kilos }
import ../rules/judging { odds }
import ../rules/scoreboard { Scoreboard }
import ../words { kg, ordinal }

pub view Call(
  board: Scoreboard,
  card: Card,
  warm_up: Grams,
  offered: Choices,
  edit kilos: Kilos,
  on.lift,
) {
  live chances = odds(@kilos, warm_up)
  live last = card.series(card.lift()).attempts.last()

  <form class="call" on.submit={on.lift()}>
    <p id="advice">
      "The warm-up suggests about " <b>{kg(warm_up)}</b> "."
      if @last is some(attempt) {
        " Last time, at {attempt.kilos} kg: {attempt.outcome.remark}"
      }
    </p>
    // A button that's really disabled would lose the focus.
    <div class="dial">
      <button
        type="button"
        aria-label="Lighter"
        aria-disabled={@kilos <= offered.lightest}
        on.click={if @kilos > offered.lightest { @kilos -= 1 }}
      >
        "−"
      </button>
      <div class="scale">
        <input
          type="range"
          aria-label="Weight"
          min={offered.lightest}
          max={offered.heaviest}
          value={edit @kilos}
          autofocus
          on.keydown.enter.prevent={if not event.repeat { on.lift() }}
        />
        <div class="bands" aria-hidden="true">
          for weight in offered.all() { <span class="odds-{odds(weight, warm_up).name}"></span> }
        </div>
      </div>
      <button
        type="button"
        aria-label="Heavier"
        aria-disabled={@kilos >= offered.heaviest}
        on.click={if @kilos < offered.heaviest { @kilos += 1 }}
      >
        "+"
      </button>
      <button class="primary lift">"Lift {@kilos} kg"</button>
    </div>
    <div class="notes">
      <b id="odds" class="odds-{@chances.name}">{@chances.title}</b>
      if place_with(board, @kilos) is some(place) {
        <span id="worth">"Good for {ordinal(place)} so far"</span>
      }
      <span class="targets">
        for target in targets(board, offered) key target.kilos {
          <button type="button" class="small" on.click={@kilos = target.kilos}>
            "{target.kilos} for {ordinal(target.place)}"
          </button>
        }
      </span>
    </div>
  </form>
}
