// Two tabs share one career. One that's frozen in the background misses what the other saves.
import json
import test_tabs { BrowserTab, css, open_tab, role, wait }
import ./club_screen/season_helpers { expect_runs, shown, taper }
import ./helpers { click_all, is_on_screen, open_game, saved_game, text_of, train_week }
import ./rules/coaches { Coach, big_meets, nobody_goes }
import ./rules/sample_games { at_the_church_hall, opener }

with test_tabs

const apology = "Another tab has changed the game, so that did nothing. You're now up to date."

fn alerts(tab: BrowserTab) -> List<Text> { tab.texts(role(:alert)) }

fn save_elsewhere(tab: BrowserTab, newer: Game, is_heard: Bool = true) {
  tab.store(:local, storage_key, json.encode(newer), is_heard: is_heard)
}

test "a tab left on a finished career doesn't erase the one that's been started since" {
  tab = open_game(coaches.career(1, 36, nobody_goes))
  newer = coaches.career(2, 5, Coach { meets: big_meets })
  save_elsewhere(tab, newer, is_heard: false)
  tab.click("Start a new career")
  wait(1s)
  expect saved_game(tab) == newer
}

test "a question left open at one meet doesn't skip the next" {
  tab = open_game(opener(:ada))
  tab.click("Skip to the end")
  save_elsewhere(tab, coaches.career(1, 1, nobody_goes))
  save_elsewhere(tab, opener(:mei, week: 3))
  tab.click(role(:button, "Skip"))
  expect saved_game(tab) == opener(:mei, week: 3)
}

type Press =
  | day
  | template
  | slider
  | best_fit
  | entry
  | travel
  | pencilling
  | copying
  | rubbing_out
  | making_usual
  | booking
  | later_travel
  | purchase
  | signing
  | training
  | call
  | skipping
  | going_home
  | next_season
  | new_career
  | starting_over

// A game whose screen offers this press, in the first season or the second.
fn offering(press: Press, seed: Seed = 1, season: Int = 1) -> Game {
  start = (season - 1) * 12
  var played = match press {
    :call | :skipping | :going_home => opener(:ada, seed: seed, week: start + 3)
    :next_season => coaches.career(seed, start + 12, nobody_goes)
    :new_career => coaches.career(seed, 36, nobody_goes)
    else => coaches.career(seed, start + 6, Coach { meets: big_meets, invests: false })
  }

  if press == :going_home { played.let_finish() }
  if press is :rubbing_out | :making_usual { played.set_plan(:ada, start + 11, [:rest; 6]) }
  if press == :best_fit { expect played.buy(:laptop) }
  played
}

fn plan_the_nationals(tab: BrowserTab, control: Str) {
  click_all(tab, ["Season", "Ada, week 12", control])
}

// Goes as far as the last button, or the question before it.
fn begin(tab: BrowserTab, press: Press) {
  match press {
    :day => tab.click(css("#plan-ada .day:first-child"))
    :template => tab.click("Recover week for Ada")
    :slider => tab.type("Gains", "1")
    :best_fit => tab.click("Find the best fit")
    :entry => tab.click("Enter Ada")
    :travel => tab.click("Hotel $32")
    :pencilling => plan_the_nationals(tab, "Taper week for Ada")
    :copying => plan_the_nationals(tab, "Copy week 11 for Ada")
    :rubbing_out => plan_the_nationals(tab, "Usual week for Ada")
    :making_usual => plan_the_nationals(tab, "Make usual for Ada")
    :booking => plan_the_nationals(tab, "Book Ada for the Nationals")
    :later_travel => plan_the_nationals(tab, "Hotel $64 for the Nationals")
    :purchase => click_all(tab, ["Equipment", "Buy the squat rack"])
    :signing => tab.click("Sign Tomas")
    :training => tab.click("Train the week")
    :call => tab.click(css(".lift"))
    :skipping => tab.click("Skip to the end")
    :going_home => tab.click(css(".home"))
    :next_season => tab.click("Start season 2")
    :new_career => tab.click("Start a new career")
    :starting_over => click_all(tab, ["How to play", "Start over"])
  }
}

fn finish(tab: BrowserTab, press: Press) {
  if press == :skipping { tab.click(role(:button, "Skip")) }
  if press == :starting_over { tab.click("Start again") }
  wait(2s)
}

type Elsewhere = another_career | another_week | same_week

fn moved_on(press: Press, elsewhere: Elsewhere) -> Game {
  var played = match elsewhere {
    :another_career => offering(press, seed: 2)
    :another_week => offering(press, season: 2)
    :same_week => offering(press)
  }

  played.set_guess(:mei, Rates { gain: 1, tiring: 1, recovery: 1 })
  played.set_plan(:mei, played.week, [:massage; 6])
  played
}

test "every press changes the game that's on the screen" {
  set_time_limit(2m)
  press = each(Press.all)
  tab = open_game(offering(press))
  begin(tab, press)
  finish(tab, press)
  expect saved_game(tab) != offering(press) and alerts(tab) == []
}

test "no press changes a game that its tab hasn't seen" {
  set_time_limit(5m)
  press = each(Press.all)
  tab = open_game(offering(press))
  newer = moved_on(press, each(Elsewhere.all))
  save_elsewhere(tab, newer, is_heard: false)
  begin(tab, press)
  finish(tab, press)
  expect saved_game(tab) == newer and alerts(tab) == [apology]
}

test "a press that waits or asks isn't carried into another week or career" {
  set_time_limit(2m)
  press: Press = each(:training, :skipping, :going_home, :next_season, :starting_over)
  tab = open_game(offering(press))
  newer = moved_on(press, each(Elsewhere.another_career, Elsewhere.another_week))
  begin(tab, press)
  save_elsewhere(tab, Game(3))
  save_elsewhere(tab, newer)
  finish(tab, press)
  expect saved_game(tab) == newer and alerts(tab) == [apology]
}

test "a tab whose saves fail isn't taken to be behind" {
  tab = open_game(Game(1))
  tab.set_storage_full(true)
  for _ in 0..2 { train_week(tab) }
  expect text_of(tab, "#week") == "3" and saved_game(tab).week == 0
  expect not alerts(tab).has(apology)

  tab.set_storage_full(false)
  train_week(tab)
  expect saved_game(tab).week == 3
}

test "a call that's refused doesn't play out another tab's lift" {
  var newer = opener(:ada)
  tab = open_game(newer)
  newer.call(89)
  save_elsewhere(tab, newer, is_heard: false)
  tab.click("Lift 80 kg")
  expect tab.texts(css("#verdict")) == []
}

test "one lifter's weight isn't left on the bar for another's meet" {
  tab = open_game(opener(:ada))
  save_elsewhere(tab, opener(:bruno, week: 9))
  expect text_of(tab, "#advice") == "The warm-up suggests about 94 kg."
  expect text_of(tab, ".lift") == "Lift 90 kg"
}

type CatchingUp = by_hearing | in_a_lift | by_calling

test "a tab that catches up with a meet shows just what a reload would" {
  set_time_limit(2m)
  var newer = each(opener(:ada), opener(:bruno, week: 9), opener(:mei, seed: 2))
  for _ in 0..each(0, 1, 7, 36) { newer.let_lift() }
  if newer == opener(:ada) { return }

  tab = open_game(opener(:ada))
  tab.click("Heavier")
  how = each(CatchingUp.all)
  if how == :in_a_lift { tab.click(css(".lift")) }
  save_elsewhere(tab, newer, is_heard: how != :by_calling)
  if how == :by_calling { tab.click(css(".lift")) }

  // A lift that was really taken at this meet plays to its end.
  if how == :in_a_lift and (newer.seed, newer.week) == (1, 0) {
    expect text_of(tab, "#verdict") == "81 kg…"
    return
  }

  expect alerts(tab) == if how == :by_calling { [apology] } else { [] }
  caught_up = tab.screen().replace("\n{apology}", "")
  tab.reload()
  expect caught_up == tab.screen()
}

test "a tab that's behind says that its press did nothing, until the next move" {
  tab = open_game(Game(1))
  tab.resize(390, 800)
  newer = coaches.career(1, 4, nobody_goes)
  save_elsewhere(tab, newer, is_heard: false)
  tab.scroll_by(css("#top"), 0.0, 5000.0)
  train_week(tab)
  expect text_of(tab, "#week") == "5" and saved_game(tab) == newer
  expect alerts(tab) == [apology] and is_on_screen(tab, role(:alert), 390, 800)

  train_week(tab)
  expect text_of(tab, "#week") == "6" and alerts(tab) == []
}

test "a tab that's behind books nobody, and keeps the focus even if the week has gone" {
  (week, meet) = each((6, "Regionals"), (3, "Dockyard Cup"))
  tab = open_game(Game(1))
  click_all(tab, ["Season", "Ada, week {week}"])
  newer = coaches.career(1, 4, nobody_goes)
  save_elsewhere(tab, newer, is_heard: false)
  tab.press_in("Book Ada for the {meet}", "space")
  expect text_of(tab, "#week") == "5" and saved_game(tab) == newer and alerts(tab) == [apology]
  expect tab.count(css(".going, [type=checkbox]:checked")) == 0
  expect tab.count(css(".season:focus, .season :focus")) == 1
}

test "a tab that's behind makes nothing usual, and keeps the focus" {
  tab = open_game(Game(1))
  click_all(tab, ["Enter Mei", "Taper week for Mei"])
  newer = coaches.career(1, 4, nobody_goes)
  save_elsewhere(tab, newer, is_heard: false)
  tab.click("Make usual for Mei")
  expect text_of(tab, "#week") == "5" and saved_game(tab) == newer and alerts(tab) == [apology]
  expect tab.texts(css("#plan-mei .day")) == ["Heavy", "Light", "Solid", "Light", "Heavy", "Solid"]
  expect tab.is_focused(css("#plan-mei .shortcuts"))
}

test "a withdrawal waits for the tab to catch up with a plan that was made usual elsewhere" {
  tab = open_game(Game(1))
  click_all(tab, ["Enter Bruno", "Taper week for Bruno", "Season"])
  var newer = saved_game(tab)
  newer.make_usual(:bruno, 0)
  save_elsewhere(tab, newer, is_heard: false)
  tab.click("Enter Bruno")
  expect alerts(tab) == [apology] and tab.is_checked("Enter Bruno")

  tab.click("Enter Bruno")
  expect alerts(tab) == [] and not tab.is_checked("Enter Bruno")
  expect_runs(tab, "bruno", [(taper, 12)])
  expect tab.count(css(".pencilled")) == 0 and shown(tab, "bruno", 12) == ["205 kg"]
}

test "two tabs that plan by turns each see what the other has planned" {
  first = open_game(Game(1))
  second = open_tab("/")
  plan_the_nationals(first, "Book Ada for the Nationals")
  plan_the_nationals(second, "Book Mei for the Nationals")
  first.click("Taper week for Ada")
  for tab in [first, second] {
    expect tab.count(css(".going")) == 2 and tab.count(css(".pencilled")) == 1 and alerts(tab) == []
  }
}

// A tab whose press was dropped, and which has caught up with this game.
fn told_of(newer: Game) -> BrowserTab {
  tab = open_game(Game(9))
  save_elsewhere(tab, newer, is_heard: false)
  begin(tab, :template)
  expect alerts(tab) == [apology]
  tab
}

test "any move takes the notice away, and so does a reload" {
  set_time_limit(2m)
  press = each(Press.all)
  tab = told_of(offering(press))
  wait(1m)
  expect alerts(tab) == [apology]
  begin(tab, press)
  finish(tab, press)
  expect alerts(tab) == []

  save_elsewhere(tab, Game(9))
  save_elsewhere(tab, Game(10), is_heard: false)
  tab.click("Enter Ada")
  expect alerts(tab) == [apology] and not tab.is_checked("Enter Ada")
  tab.reload()
  expect alerts(tab) == []
}

test "a press is told if another tab gets there first in the same week" {
  set_time_limit(2m)
  var broke = Game(1), last_meet = coaches.career(1, 11, nobody_goes)
  for person in [Person.ada, Person.mei] { broke.set_plan(person, broke.week, [:massage; 6]) }
  last_meet.set_going(:ada, last_meet.week, true)
  expect last_meet.train()
  last_meet.let_finish()
  var skipped = opener(:ada), collected = copy last_meet
  skipped.let_finish()
  collected.collect()

  (press, before, newer) = each<(Press, Game, Game)>(
    (:training, Game(1), opener(:ada)),
    (:training, Game(1), broke),
    (:skipping, opener(:ada), skipped),
    (:going_home, last_meet, collected),
  )
  tab = open_game(before)
  begin(tab, press)
  save_elsewhere(tab, newer)
  finish(tab, press)
  expect saved_game(tab) == newer and alerts(tab) == [apology]
}

test "a press is told even if something else has caught its tab up meanwhile" {
  tab = open_game(Game(1))
  save_elsewhere(tab, offering(:training), is_heard: false)
  begin(tab, :training)
  begin(tab, :slider)
  finish(tab, :training)
  expect saved_game(tab) == offering(:training) and alerts(tab) == [apology]
}

test "a press that still works after another tab's move says nothing" {
  tab = open_game(Game(1))
  var newer = Game(1)
  newer.set_plan(:mei, newer.week, [:rest; 6])
  begin(tab, :training)
  save_elsewhere(tab, newer)
  finish(tab, :training)
  expect newer.train()
  expect saved_game(tab) == newer and alerts(tab) == []
}

test "a double click says nothing of another tab, and nor does a tab that only follows it" {
  set_time_limit(2m)
  (press, button) = each<(Press, Text)>(
    (:training, "Train the week"),
    (:going_home, css(".home")),
    (:next_season, "Start season 2"),
  )
  tab = open_game(offering(press))
  follower = open_tab("/")
  always(
    () => alerts(tab) == [] and alerts(follower) == [],
    () => {
      tab.double_click(button)
      wait(3s)
    },
  )
  expect saved_game(tab) != offering(press) and text_of(follower, "#week") == text_of(tab, "#week")
}

test "a press that does nothing for this tab's own reasons doesn't blame another" {
  tab = open_game(Game(2))
  save_elsewhere(tab, Game(1))
  tab.click("Build week for Ada")
  expect alerts(tab) == []

  begin(tab, :training)
  begin(tab, :starting_over)
  wait(2s)
  finish(tab, :starting_over)
  expect has_started_over(tab, 1)
}

// Asks to start over while this press is still to take effect.
fn start_over_during(press: Press) -> BrowserTab {
  tab = open_game(offering(press))
  begin(tab, press)
  begin(tab, :starting_over)
  tab
}

fn has_started_over(tab: BrowserTab, old_seed: Seed) -> Bool {
  now = saved_game(tab)
  now.seed != old_seed and now == Game(now.seed) and alerts(tab) == []
}

test "Start again starts a new career, whatever this tab finishes before or after it's pressed" {
  set_time_limit(5m)
  tab = start_over_during(each<Press>(:training, :call, :going_home, :next_season, :new_career))
  tab.set_frame_rate(5)
  wait(each(0s, 1600ms, 5s))
  old_seed = saved_game(tab).seed
  finish(tab, :starting_over)
  expect has_started_over(tab, old_seed)
}

test "Start again does nothing once another tab has left the week or the career, and says so" {
  set_time_limit(5m)
  tab = start_over_during(:training)
  (elsewhere, is_heard) = (each(Elsewhere.all), each(true, false))
  wait(3s)
  var newer = moved_on(:training, elsewhere)
  if elsewhere == :same_week {
    newer = saved_game(tab)
    newer.set_plan(:mei, newer.week, [:rest; 6])
  }

  save_elsewhere(tab, newer, is_heard: is_heard)
  finish(tab, :starting_over)
  if elsewhere == :same_week and is_heard {
    expect has_started_over(tab, 1)
  } else {
    expect saved_game(tab) == newer and alerts(tab) == [apology]
  }
}

test "closing How to play straight after Start again doesn't stop it" {
  tab = start_over_during(:training)
  tab.click("Start again")
  tab.press("escape")
  wait(3s)
  expect has_started_over(tab, 1)
}

test "a week that another tab finished first doesn't count as this tab's" {
  tab = start_over_during(:training)
  var newer = offering(:training)
  expect newer.train()
  save_elsewhere(tab, newer, is_heard: each(true, false))
  wait(3s)
  finish(tab, :starting_over)
  expect saved_game(tab) == newer and alerts(tab) == [apology]
}

test "a rival's lift doesn't bring the notice up, or take it away" {
  following = open_game(at_the_church_hall([:ada]))
  following.set_frame_rate(5)
  save_elsewhere(following, opener(:mei, seed: 2), is_heard: false)
  always(() => alerts(following) == [], () => wait(1s))
  expect text_of(following, ".desk h2") == "Mei Tolland"
  following.close()

  told = told_of(at_the_church_hall([:ada]))
  told.set_frame_rate(5)
  wait(20s)
  expect text_of(told, ".desk h2") == "Ada Okafor" and alerts(told) == [apology]
}

// In a test, the page's own code measures its headings as if they weren't in capitals. At 320
// pixels that changes where they wrap, and so where the page thinks that a meet's controls are.
test "the notice is in sight on every screen however it's scrolled, and hides no control from Tab" {
  set_time_limit(2m)
  tab = told_of(offering(each<Press>(:training, :call, :going_home, :next_season)))
  tab.resize(390, 480)
  for distance in [-5000.0, 300.0, 5000.0] {
    tab.scroll_by(role(:alert), 0.0, distance)
    expect is_on_screen(tab, role(:alert), 390, 480)
  }

  tab.focus("How to play")
  for _ in 0..min(15, tab.count(css("main :is(button, input):enabled"))) {
    tab.press("tab")
    control = css(":is(button, input):focus")
    if tab.count(control) == 1 {
      expect not tab.bounding_box(control).overlaps(tab.bounding_box(role(:alert)))
    }
  }
}
