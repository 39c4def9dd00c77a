// The career that's being played. It's saved after every move, and is the same in every tab.
import storage
import ./rules/body { Rates }
import ./rules/calendar { Travel, Week }
import ./rules/card { Kilos }
import ./rules/chance { Seed }
import ./rules/game { Game, read_save }
import ./rules/gear { Gear }
import ./rules/people { Person }
import ./rules/training { Plan, Weekday }

pub const storage_key = "peak-on-saturday"

var first_seed = new_seed()
var outside_saves = 0

live saved = storage.slot(
  storage_key,
  Game(@first_seed),
  from_text: read_save,
  on.outside_change: hear_outside_save(),
)

pub live game = @saved.value
pub live was_unreadable = @saved.is_unreadable

fn new_seed() -> Seed { u32(Random.below(1_000_000)) }

// One week of one career.
pub type Occasion { seed: Seed, week: Week }

pub live occasion = Occasion { seed: @game.seed, week: @game.week }

// How many of the other tabs' saves have taken the game to another week or career.
var outside_leaps = 0
var last_occasion = @occasion

fn hear_outside_save() {
  @outside_saves += 1
  if @occasion != @last_occasion { @outside_leaps += 1 }
  @last_occasion = @occasion
}

// How things stood at the start of a press that waits, or asks first.
pub type Outset { occasion: Occasion, outside_saves: Int, outside_leaps: Int }

pub live outset = Outset {
  occasion: @occasion,
  outside_saves: @outside_saves,
  outside_leaps: @outside_leaps,
}

// How many presses in a row have done nothing because of another tab.
pub var dropped_presses = 0

// A move is only made on the game that's on the screen, since another tab may have saved one that
// this tab hasn't heard of. Otherwise this tab just catches up, and the result is false. A press
// that has waited, or asked first, also does nothing once the week in which it began is over.
fn make_move(
  move: pure fn(edit Game),
  began: Outset? = none,
  is_pressed: Bool = true,
) -> ignorable Bool {
  then = began else @outset
  is_in_time = then.occasion == @occasion
  shown = @game
  was_up_to_date = @saved.change(it => {
    if it != shown { return false }
    if is_in_time { move(edit it) }
    true
  })

  if was_up_to_date { @last_occasion = @occasion }
  if is_pressed {
    was_overtaken = then.outside_saves != @outside_saves and @game == shown
    @dropped_presses = if was_overtaken or not was_up_to_date { @dropped_presses + 1 } else { 0 }
  }

  was_up_to_date
}

pub fn set_plan(person: Person, week: Week, plan: Plan) {
  make_move(it => it.set_plan(person, week, plan))
}

pub fn rub_out(person: Person, week: Week) { make_move(it => it.rub_out(person, week)) }

pub fn make_usual(person: Person, week: Week) { make_move(it => it.make_usual(person, week)) }

pub fn set_guess(person: Person, guess: Rates) { make_move(it => it.set_guess(person, guess)) }

pub fn set_going(person: Person, week: Week, is_going: Bool) {
  make_move(it => it.set_going(person, week, is_going))
}

pub fn set_travel(week: Week, travel: Travel) { make_move(it => it.set_travel(week, travel)) }

pub fn buy(gear: Gear) { make_move(it => _ = it.buy(gear)) }

pub fn sign(person: Person) { make_move(it => _ = it.sign(person)) }

// The day that's being acted out, while a week goes by.
pub var day_shown: Weekday? = none

pub action train() {
  skip if running

  began = @outset
  for day in 0..if @game.has_entries() { 5 } else { 6 } {
    @day_shown = day
    await sleep(300ms)
  }

  @day_shown = none
  make_move(it => _ = it.train(), began: began)
}

// Takes one attempt. With no weight, it's a rival's own choice, and the coach has pressed nothing.
// Returns false if this tab was behind.
pub fn attempt(kilos: Kilos?) -> Bool {
  make_move(
    it => if kilos is some(called) { it.call(called) } else { it.let_lift() },
    is_pressed: kilos is not none,
  )
}

pub fn let_finish(began: Outset) { make_move(it => it.let_finish(), began: began) }

// A button that leads to another screen waits this long, or the second half of a double click would
// press whatever takes its place.
const double_click_time = 300ms

pub fn collect() {
  began = @outset
  await sleep(double_click_time)
  make_move(it => it.collect(), began: began)
}

pub fn start_season() {
  began = @outset
  await sleep(double_click_time)
  make_move(it => it.start_season(), began: began)
}

pub fn start_over(began: Outset) {
  await sleep(double_click_time)
  train.stop()
  @day_shown = none
  seed = new_seed()

  // The question wasn't about one week, so it still stands unless another tab has moved on.
  is_still_asked = began.outside_leaps == @outside_leaps
  make_move(it => it = Game(seed), began: if is_still_asked { @outset } else { began })
}
