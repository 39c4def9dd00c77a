// The career that's being played. It's saved after every move, and is the same in every tab.
import storage
import ./other_tabs { Occasion, Saver, SavesSeen, Scope, has_another_tab_saved, still_stands }
import ./rules/body { Rates }
import ./rules/calendar { Travel, Week }
import ./rules/card { Kilos }
import ./rules/chance { Seed }
import ./rules/game { Game, read_save }
import ./rules/gear { Gear }
import ./rules/people { Person }
import ./rules/training { Plan, Weekday }

pub const storage_key = "peak-on-saturday"

var first_seed = new_seed()

live saved = storage.slot(
  storage_key,
  Game(@first_seed),
  from_text: read_save,
  on.outside_change: see_save(:another_tab),
)

pub live game = @saved.value
pub live was_unreadable = @saved.is_unreadable

fn new_seed() -> Seed { u32(Random.below(1_000_000)) }

pub live occasion = Occasion { seed: @game.seed, week: @game.week }

// A press that waits, or asks first, reads this as it begins.
pub var saves_seen = SavesSeen(@occasion)

fn see_save(saver: Saver) { @saves_seen.add(saver, @occasion) }

// A tab is behind if another has saved a game that it hadn't heard of. It then just catches up.
type Outcome = made | too_late | behind

// This does all the saving. A move is only made on the game that's on the screen. The rules may
// still refuse one that's made.
fn make_move(move: pure fn(edit Game), is_in_time: Bool = true) -> Outcome {
  shown = @game
  outcome = @saved.change(it => {
    if it != shown { return Outcome.behind }
    if not is_in_time { return :too_late }
    move(edit it)
    :made
  })

  if outcome != :behind { see_save(:this_tab) }
  outcome
}

// How many presses in a row have done nothing because of another tab. The notice shows unless it's
// 0.
pub var dropped_presses = 0

// A move of the coach's. Another tab is to blame if this one was behind, or if the press changes
// nothing and another has saved since it began.
fn press(
  move: pure fn(edit Game),
  began: SavesSeen? = none,
  scope: Scope = :one_week,
) -> ignorable Outcome {
  (then, shown) = (began else @saves_seen, @game)
  outcome = make_move(move, is_in_time: still_stands(scope, then, @saves_seen))
  is_dropped = outcome == :behind or (has_another_tab_saved(then, @saves_seen) and @game == shown)
  @dropped_presses = if is_dropped { @dropped_presses + 1 } else { 0 }
  outcome
}

pub fn set_plan(person: Person, week: Week, plan: Plan) {
  press(it => it.set_plan(person, week, plan))
}

pub fn rub_out(person: Person, week: Week) { press(it => it.rub_out(person, week)) }

pub fn make_usual(person: Person, week: Week) { press(it => it.make_usual(person, week)) }

pub fn set_guess(person: Person, guess: Rates) { press(it => it.set_guess(person, guess)) }

pub fn set_going(person: Person, week: Week, is_going: Bool) {
  press(it => it.set_going(person, week, is_going))
}

pub fn set_travel(week: Week, travel: Travel) { press(it => it.set_travel(week, travel)) }

pub fn buy(gear: Gear) { press(it => _ = it.buy(gear)) }

pub fn sign(person: Person) { press(it => _ = it.sign(person)) }

// The day that's being acted out, while a week goes by.
pub var day_shown: Weekday? = none

pub action train() {
  skip if running

  began = @saves_seen
  for day in 0..if @game.has_entries() { 5 } else { 6 } {
    @day_shown = day
    await sleep(300ms)
  }

  @day_shown = none
  press(it => _ = it.train(), began: began)
}

// Takes one attempt, and returns false if this tab was behind. With no weight, it's a rival's own
// choice. That's no press, so it leaves the notice as it is.
pub fn attempt(kilos: Kilos?) -> Bool {
  outcome = match kilos {
    some(called) => press(it => it.call(called))
    none => make_move(it => it.let_lift())
  }

  outcome == :made
}

pub fn let_finish(began: SavesSeen) { press(it => it.let_finish(), began: began) }

// A button that leads to another screen waits this long, or the second half of a double click would
// press whatever takes its place.
const double_click_time = 300ms

pub fn collect() {
  began = @saves_seen
  await sleep(double_click_time)
  press(it => it.collect(), began: began)
}

pub fn start_season() {
  began = @saves_seen
  await sleep(double_click_time)
  press(it => it.start_season(), began: began)
}

pub fn start_over(began: SavesSeen) {
  await sleep(double_click_time)
  train.stop()
  @day_shown = none
  seed = new_seed()
  press(it => it = Game(seed), began: began, scope: :whole_career)
}
