import json
import test_tabs { BrowserTab, becomes_true, css, open_tab, role, wait }
import ./club_screen/season_helpers { build, days, expect_runs, money, recover, shown }
import ./helpers { click_all, open_game, open_save, saved_game, text_of, train_week }
import ./rules/coaches { Coach, big_meets }
import ./rules/game { Game }
import ./rules/sample_games { at_the_church_hall, opener }
import ./rules/sample_saves { career_before_wear, career_planned_ahead, older_save }

with test_tabs

test "a career starts with three lifters and a little money" {
  tab = open_tab("/")
  expect tab.texts(css(".top-bar dd")) == ["1 of 3", "1", "$0", "$120"]
  expect tab.texts(css(".lifter .name")) == ["Ada", "Bruno", "Mei"]
}

test "a double click trains one week, which is still there after a reload" {
  tab = open_tab("/")
  tab.double_click("Train the week")
  wait(5s)
  tab.reload()
  expect text_of(tab, "#week") == "2"
}

test "two tabs that train at once train one week between them" {
  first = open_game(Game(1))
  second = open_tab("/")
  first.click("Train the week")
  wait(500ms)
  train_week(second)
  expect text_of(first, "#week") == "2" and text_of(second, "#week") == "2"
}

test "a week that was under way isn't trained in a career that another tab has started since" {
  tab = open_game(Game(1))
  tab.click("Train the week")
  wait(500ms)
  tab.store(:local, career.storage_key, json.encode(Game(2)))
  wait(2s)
  expect saved_game(tab) == Game(2)
}

test "a save that can't be read gives a new career" {
  tab = open_tab("/")
  tab.store(:local, career.storage_key, "\{\"week\": 99")
  tab.reload()
  expect tab.has_text(css(".alert"), "couldn't be read")
  train_week(tab)
  expect text_of(tab, "#week") == "2" and tab.count(css(".alert")) == 0
}

test "a career saved before meets left wear opens as it was, and goes on" {
  tab = open_save(career_before_wear)
  expect tab.count(css(".alert")) == 0
  expect tab.texts(css(".top-bar dd")) == ["2 of 3", "7", "$3,430", "$1,153"]
  expect tab.texts(css(".lifter .name")) == ["Ada", "Bruno", "Mei", "Tomas", "Imani"]

  club = saved_game(tab).club
  expect club.gym.owned == [:laptop, :rack, :sensor, :ice_tub, :bumpers, :arch]
  expect club.lifters.map(it => it.ability()) == [228_210, 224_635, 224_695, 230_533, 222_864]
  expect club.books.placings.size == 24
  tab.click("Results")
  expect tab.texts(css(".results td"))[..6]
    == ["Season 2, week 6", "Regionals", "Tomas", "99 + 129 = 228", "1st", "$500"]

  train_week(tab)
  expect text_of(tab, "#week") == "8" and saved_game(tab).club.books == club.books
}

test "a career that an earlier version saved keeps the plan that was made usual for later" {
  tab = open_save(older_save(Game(1), List.filled_by(7, ahead => (5 + ahead, [:rest; 6], false))))
  click_all(tab, ["Taper week for Ada", "Season"])
  expect days(tab, "ada", 5) == "Solid, Light, Light, Rest, Rest, Rest"
  expect days(tab, "ada", 6) == "Rest, Rest, Rest, Rest, Rest, Rest"
  expect tab.count(css(".alert")) == 0
}

test "a career that was saved with plans, a withdrawal and a booking opens with them all" {
  tab = open_save(career_planned_ahead)
  tab.click("Season")
  expect shown(tab, "ada", 12) == ["201 kg"] and shown(tab, "bruno", 12) == ["213 kg"]
  expect text_of(tab, "#cell-bruno-1 .plan") == "Pencilled: Taper"
  expect money(tab, 12) == ["Costs $114", "$6 left"]

  train_week(tab)
  click_all(tab, ["Ada, week 2", "Build week for Ada"])
  expect_runs(tab, "ada", [(build, 7), (recover, 4)])
}

test "the tips lead a new coach to a first meet, and do what they say" {
  tab = open_game(Game(1))
  expect tab.has_text(css("#tip"), "Start by entering someone")
  tab.click("Enter Bruno")
  expect tab.has_text(css("#tip"), "Press Taper under Bruno's week")

  before = text_of(tab, "#plan-bruno .forecast")
  tab.click("Taper week for Bruno")
  expect text_of(tab, "#plan-bruno .forecast") > before
  expect tab.has_text(css("#tip"), "Now train the week")
}

fn brunos_forecast(tab: BrowserTab) -> Int {
  text_of(tab, "#plan-bruno .forecast").replace(" kg", "").to_int() else panic("it's a weight")
}

// Thirteen seeds deal out every hand of rates.
test "the first week goes as README.md says, whatever the seed" {
  set_time_limit(2m)
  tab = open_game(Game(u32(each(0..13))))
  tab.set_frame_rate(5)
  tab.click("Enter Bruno")
  expect tab.texts(css("#plan-bruno .day"))[5] == "Meet"
  expect text_of(tab, "#bill") == "This week costs nothing."

  before = brunos_forecast(tab)
  tab.click("Taper week for Bruno")
  expect brunos_forecast(tab) - before is 5 | 6

  train_week(tab, button: "Train, then compete")
  expect becomes_true(60s, () => tab.count(css(".call")) == 1)
  expect text_of(tab, ".desk h2") == "Bruno Keel" and text_of(tab, "#odds") == "Safe"
  tab.click(css(".lift"))
  expect becomes_true(10s, () => tab.has_text(css("#verdict"), "Good lift!"))

  click_all(tab, ["Skip to the end", role(:button, "Skip"), css(".home")])
  wait(1s)
  expect text_of(tab, "#week") == "2"
  expect tab.attribute("Build week for Bruno", "aria-pressed") == "true"
}

test "How to play says what a meet costs" {
  tab = open_game(Game(1))
  tab.click("How to play")
  expect tab.has_text(css(".help"), "wears 14 kg off their total")
  expect tab.has_text(css(".help"), "a meet the week after another costs 7 kg of fitness")
}

test "How to play says what a good fit promises" {
  tab = open_game(Game(1))
  tab.click("How to play")
  expect tab.has_text(css(".help"), "if they all forecast this Saturday within 3 kg of it")
}

test "How to play explains planning ahead" {
  tab = open_game(Game(1))
  tab.click("How to play")
  expect tab.has_text(css(".help"), "Pick a lifter's week to pencil in a plan")
  expect tab.has_text(css(".help"), "Nothing is paid until the week is trained")
  expect tab.has_text(css(".help"), "unless you press Make usual")
  expect tab.has_text(css(".help"), "Withdrawing a lifter changes no later week")
  expect tab.has_text(css(".help"), "only until the first later week that you've made usual")
}

test "a new career has nothing planned ahead" {
  var game = Game(1)
  game.set_plan(:ada, 11, [:rest; 6])
  game.set_going(:ada, 11, true)
  tab = open_game(game)
  click_all(tab, ["Season", "How to play", "Start over"])
  expect tab.count(css(".pencilled.going")) == 1
  tab.click("Start again")
  wait(1s)
  tab.click("Season")
  expect tab.count(css(".cell")) == 36 and tab.count(css(".pencilled, .going")) == 0
}

test "starting over asks first, and leaves nothing of the old career" {
  tab = open_game(coaches.career(1, 9, Coach { meets: big_meets }))
  expect tab.count(css("#tip")) == 0
  tab.click("Tomas's log")
  tab.click("How to play")
  tab.click("Start over")
  tab.click("Cancel")
  expect text_of(tab, "#week") == "10"

  tab.click("Start over")
  tab.click("Start again")
  wait(1s)
  expect tab.texts(css(".top-bar dd")) == ["1 of 3", "1", "$0", "$120"]
  expect text_of(tab, "#log h2") == "Ada's log" and not tab.is_visible("Got it")
}

test "starting over works even if it was asked while a week was going by" {
  tab = open_game(Game(1))
  click_all(tab, ["Train the week", "How to play", "Start over"])
  wait(3s)
  tab.click("Start again")
  wait(1s)
  for _ in 0..2 {
    expect tab.texts(css(".top-bar dd")) == ["1 of 3", "1", "$0", "$120"]
    expect saved_game(tab).seed != 1 and tab.count(role(:alert)) == 0
    tab.reload()
  }
}

// One game for each screen, and for each kind of week at the club.
fn every_screen() -> List<Game> {
  var podium = at_the_church_hall([:ada])
  podium.let_finish()
  [0, 1, 6, 12].map(weeks => coaches.career(1, weeks, Coach { meets: big_meets }))
    + [opener(:ada), podium]
}

test "Tab brings up every tooltip that the mouse can" {
  set_time_limit(2m)
  tab = open_game(each(every_screen()))
  var shown = Set<Text>()
  for _ in 0..tab.count(css("button, input, [tabindex]")) {
    tab.press("tab")
    wait(400ms)
    for tip in tab.texts(role(:tooltip)) { shown.add(tip) }
  }

  expect shown.size == tab.count(css("[data-tip], [title], #season-strip .purse"))
}

// Goes by Tab as far as `last`, and presses each button on the way, apart from the one that lifts.
fn press_every_button(tab: BrowserTab, times: Int, last: Str) {
  tab.press_in("How to play", "tab")
  var seen = Set<Text>()
  while not tab.is_focused(last) {
    // Some presses send the focus back, and the same buttons then come round again.
    name = tab.attribute(css(":focus"), "aria-label") else tab.texts(css("button:focus")).join("")
    for _ in 0..if seen.add(name) { times } else { 0 } {
      if tab.count(css("button:focus:not(.lift)")) == 0 { break }
      tab.press("enter")
      expect tab.count(css("main :focus:not(:disabled)")) == 1
    }

    tab.press("tab")
  }
}

test "no button at a meet drops the focus, however often it's pressed" {
  set_time_limit(2m)
  press_every_button(open_game(opener(:ada)), 20, "Skip to the end")
}

test "no button at the club drops the focus, however often it's pressed" {
  set_time_limit(5m)
  var game = coaches.career(10, 34, Coach { meets: big_meets, invests: false })
  game.set_going(:ada, game.week, true)
  tab = open_game(game)
  (desk, times) = each(("Training", 2), ("Season", 1), ("Equipment", 2), ("Results", 4))
  tab.click(desk)
  press_every_button(tab, times, "Train, then compete")
  expect saved_game(tab).club.lifters.size > 3
}

test "clicking about at random never breaks the page" {
  set_time_limit(2m)
  tab = open_game(each(Game(1), at_the_church_hall([:ada, :mei])))
  tab.set_frame_rate(5)
  tab.run_random_steps(80)
}

test "every screen fits a phone, and a meet starts at the top" {
  set_time_limit(2m)
  tab = open_game(coaches.career(10, 35, Coach { meets: big_meets, studies: true }))
  tab.resize(each(320, 360), 740)
  for desk in ["Season", "Equipment", "Results", "Training"] {
    tab.click(desk)
    expect not tab.overflows_horizontally(css("html"))
  }

  tab.click("Enter Ada")
  tab.click("Taper week for Mei")
  train_week(tab, button: "Train, then compete")
  expect tab.bounding_box(css("#top")).y == 0.0

  tab.click("Skip to the end")
  tab.click("Skip")
  expect not tab.overflows_horizontally(css("html"))
    and not tab.overflows_horizontally(css(".scoreboard"))
  tab.click(css(".home"))
  wait(1s)
  expect tab.is_visible("Start a new career") and not tab.overflows_horizontally(css("html"))
}

test "a rich club's cash is all in sight on a small phone" {
  tab = open_game(coaches.career(10, 34, Coach { meets: big_meets, studies: true }))
  tab.resize(320, 640)
  cash = tab.bounding_box(css("#cash"))
  expect cash.x + cash.width <= 320.0
}
