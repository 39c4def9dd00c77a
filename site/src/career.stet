// The career that's being played. It's saved after every move, and is the same in every tab.
import storage
import ./rules/body { Rates }
import ./rules/calendar { Travel, Week }
import ./rules/card { Kilos }
import ./rules/chance { Seed }
import ./rules/game { Game }
import ./rules/gear { Gear }
import ./rules/people { Person }
import ./rules/training { Plan, Weekday }

pub const storage_key = "peak-on-saturday"

var first_seed = new_seed()
live saved = storage.slot(storage_key, Game(@first_seed))
pub live game = @saved.value
pub live was_unreadable = @saved.is_unreadable

fn new_seed() -> Seed { u32(Random.below(1_000_000)) }

pub fn set_plan(person: Person, plan: Plan) { @saved.change(it => it.set_plan(person, plan)) }

pub fn set_guess(person: Person, guess: Rates) { @saved.change(it => it.set_guess(person, guess)) }

pub fn set_entered(person: Person, is_entered: Bool) {
  @saved.change(it => it.set_entered(person, is_entered))
}

pub fn set_travel(travel: Travel) { @saved.change(it => it.set_travel(travel)) }

pub fn buy(gear: Gear) { @saved.change(it => _ = it.buy(gear)) }

pub fn sign(person: Person) { @saved.change(it => _ = it.sign(person)) }

// Tells one week of one career from every other. Another tab may have gone on or started over, so a
// move that can't be taken back is only made in the week that the coach was looking at.
fn week_of(played: Game) -> (Seed, Week) { (played.seed, played.week) }

// The day that's being acted out, while a week goes by.
pub var day_shown: Weekday? = none

pub action train() {
  skip if running

  week = week_of(@game)
  for day in 0..if @game.has_entries() { 5 } else { 6 } {
    @day_shown = day
    await sleep(300ms)
  }

  @day_shown = none
  @saved.change(it => if week_of(it) == week { _ = it.train() })
}

// Takes one attempt, at the lifter's own choice of weight if there's none given. Nothing happens if
// another tab has taken that turn already.
pub fn attempt(turn: Int, kilos: Kilos?) {
  week = week_of(@game)
  @saved.change(it => {
    if week_of(it) != week or it.board()?.turn() != turn { return }
    if kilos is some(called) { it.call(called) } else { it.let_lift() }
  })
}

pub fn let_finish() {
  week = week_of(@game)
  @saved.change(it => if week_of(it) == week { it.let_finish() })
}

// A button that leads to another screen waits this long, or the second half of a double click would
// press whatever takes its place.
const double_click_time = 300ms

pub fn collect() {
  await sleep(double_click_time)
  @saved.change(it => it.collect())
}

pub fn start_season() {
  await sleep(double_click_time)
  @saved.change(it => it.start_season())
}

pub fn start_over() {
  await sleep(double_click_time)
  train.stop()
  @day_shown = none
  @saved.set(Game(new_seed()))
}
