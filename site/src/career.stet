// The career that's being played. It's saved after every move, and is the same in every tab.
import storage
import ./rules/body { Rates }
import ./rules/calendar { Travel, Week }
import ./rules/card { Kilos }
import ./rules/chance { Seed }
import ./rules/game { Game }
import ./rules/gear { Gear }
import ./rules/people { Person }
import ./rules/training { Plan, Weekday }

pub const storage_key = "peak-on-saturday"

var first_seed = new_seed()
live saved = storage.slot(storage_key, Game(@first_seed))
pub live game = @saved.value
pub live was_unreadable = @saved.is_unreadable

fn new_seed() -> Seed { u32(Random.below(1_000_000)) }

// One week of one career.
pub type Occasion { seed: Seed, week: Week }

pub live occasion = Occasion { seed: @game.seed, week: @game.week }

// A move is only made on the game that's on the screen, since another tab may have saved one that
// this tab hasn't heard of. One that has waited, or asked first, also needs that to be the week in
// which it began. Otherwise this tab just catches up, and the result is false.
fn make_move(move: pure fn(edit Game), began: Occasion? = none) -> ignorable Bool {
  if began is some(then) and then != @occasion { return false }
  shown = @game
  @saved.change(it => {
    if it != shown { return false }
    move(edit it)
    true
  })
}

pub fn set_plan(person: Person, plan: Plan) { make_move(it => it.set_plan(person, plan)) }

pub fn set_guess(person: Person, guess: Rates) { make_move(it => it.set_guess(person, guess)) }

pub fn set_entered(person: Person, is_entered: Bool) {
  make_move(it => it.set_entered(person, is_entered))
}

pub fn set_travel(travel: Travel) { make_move(it => it.set_travel(travel)) }

pub fn buy(gear: Gear) { make_move(it => _ = it.buy(gear)) }

pub fn sign(person: Person) { make_move(it => _ = it.sign(person)) }

// The day that's being acted out, while a week goes by.
pub var day_shown: Weekday? = none

pub action train() {
  skip if running

  began = @occasion
  for day in 0..if @game.has_entries() { 5 } else { 6 } {
    @day_shown = day
    await sleep(300ms)
  }

  @day_shown = none
  make_move(it => _ = it.train(), began: began)
}

// Takes one attempt, at the lifter's own choice of weight if there's none given. Returns false if
// this tab was behind.
pub fn attempt(kilos: Kilos?) -> Bool {
  make_move(it => if kilos is some(called) { it.call(called) } else { it.let_lift() })
}

pub fn let_finish(began: Occasion) { make_move(it => it.let_finish(), began: began) }

// A button that leads to another screen waits this long, or the second half of a double click would
// press whatever takes its place.
const double_click_time = 300ms

pub fn collect() {
  began = @occasion
  await sleep(double_click_time)
  make_move(it => it.collect(), began: began)
}

pub fn start_season() {
  began = @occasion
  await sleep(double_click_time)
  make_move(it => it.start_season(), began: began)
}

pub fn start_over(began: Occasion) {
  await sleep(double_click_time)
  train.stop()
  @day_shown = none
  seed = new_seed()
  make_move(it => it = Game(seed), began: began)
}
