import test_tabs { BrowserTab, css, role }
import ../helpers {
  click_all, is_on_screen, kilos_at, number, open_game, saved_game, text_of, train_week,
}
import ../rules/coaches { Coach, career }
import ../rules/game { Game }
import ../rules/sample_games { after_weeks_of, play_week }
import ../rules/training { Template }

with test_tabs

test "the dots are the chosen lifter's readings, and the bars are their days" {
  game = Game(1)
  tab = open_game(game)
  tab.click("Mei's log")
  expect text_of(tab, "#log h2") == "Mei's log"
  expect tab.count(css("#log .reading")) == 21
  for day, entry in game.club.lifters[2].log {
    drawn = kilos_at(tab, "#log", number(tab, "#log circle:nth-of-type({day + 1})", "cy"))
    expect drawn.is_near(F64(entry.reading) / 1000.0, 0.1)
  }

  // Five heavy days are in the log, and two are planned.
  expect tab.count(css("#log .day-heavy")) == 7
}

// With seed 1, Ada gains at 5, tires at 5 and recovers at 3.
test "the right guess fits the log, and forecasts what Saturday really brings" {
  tab = open_game(Game(1))
  expect tab.has_text(css("#fit"), "Move the sliders")
  tab.type("Gains", "5")
  tab.type("Tires", "5")
  expect tab.has_text(css("#fit"), "That's a good fit.")

  tab.click("Taper week for Ada")
  forecast = text_of(tab, "#plan-ada .forecast").replace(" kg", "").to_float() else 0.0
  expect kilos_at(tab, "#log", number(tab, "#log .saturday", "cy")).is_near(forecast, 0.6)
  train_week(tab)
  expect forecast.is_near(F64(saved_game(tab).club.lifters[0].log[25].reading) / 1000.0, 2.0)
}

// With seed 4, Ada gains at 3, tires at 3 and recovers at 4.
test "a coach who has the rates exactly isn't told to move the sliders" {
  tab = open_game(Game(4))
  tab.type("Recovers", "4")
  ada = saved_game(tab).club.lifters[0]
  expect ada.guess == ada.rates
  expect text_of(tab, "#fit").ends_with("That's a good fit.")
}

fn set_sliders(tab: BrowserTab, levels: [Int]) {
  for at, slider in ["Gains", "Tires", "Recovers"] { tab.type(slider, "{levels[at]}") }
}

// What follows the sentence on how far the line misses.
fn verdict_shown(tab: BrowserTab) -> Text {
  text_of(tab, "#fit").cut_text(" kg. ").1 else panic("there's no verdict")
}

fn adas_gentle_weeks() -> BrowserTab {
  adas_ninth_week(after_weeks_of(5, :ada, Template.recover.plan, 8))
}

fn adas_ninth_week(game: Game) -> BrowserTab {
  tab = open_game(game)
  click_all(tab, ["Enter Ada", "Build week for Ada"])
  set_sliders(tab, [2, 1, 5])
  tab
}

test "a fit to gentle weeks gives the range that the log allows, as the week is planned now" {
  tab = adas_gentle_weeks()
  expect text_of(tab, "#plan-ada .forecast") == "192 kg"
  expect verdict_shown(tab) == "That fits, but the log allows 179 to 192 kg on Saturday."

  tab.click("Taper week for Ada")
  expect text_of(tab, "#plan-ada .forecast") == "194 kg"
  expect verdict_shown(tab) == "That fits, but the log allows 189 to 194 kg on Saturday."
}

test "the range that the log allows follows travel and entries at once" {
  tab = adas_gentle_weeks()
  for (control, range) in [("Train $42", "183 to 193"), ("Enter Ada", "186 to 194")] {
    tab.click(control)
    expect verdict_shown(tab) == "That fits, but the log allows {range} kg on Saturday."
  }
}

// Ada has the same eight weeks, while Bruno wins the money for an ice tub.
test "the range that the log allows follows new equipment at once" {
  var game = Game(5)
  game.set_plan(:ada, game.week, Template.recover.plan)
  for week in 0..8 {
    game.set_going(:bruno, game.week, week is 0 | 2 | 5)
    if game.is_entered(:bruno) { game.set_plan(:bruno, game.week, Template.taper.plan) }
    play_week(edit game)
  }

  tab = adas_ninth_week(game)
  expect verdict_shown(tab) == "That fits, but the log allows 179 to 192 kg on Saturday."
  click_all(tab, ["Equipment", "Buy the ice tub"])
  expect verdict_shown(tab) == "That fits, but the log allows 181 to 192 kg on Saturday."
}

test "the range that the log allows can be read in full on a small phone" {
  tab = adas_gentle_weeks()
  tab.resize(320, 640)
  tab.focus("Gains")
  expect is_on_screen(tab, css("#fit .loose"), 320, 570)
  expect not tab.overflows_horizontally(css("#fit")) and not tab.overflows_horizontally(css("html"))
}

test "a slider stays under the pointer when the verdict changes" {
  var game = after_weeks_of(5, :ada, Template.recover.plan, 12)
  game.start_season()
  game.set_plan(:ada, game.week, Template.build.plan)
  if each(true, false) { expect game.buy(:laptop) }
  tab = open_game(game)
  tab.resize(each(1000, 1366), 768)
  click_all(tab, ["Season", "Ada, week 8"])
  set_sliders(tab, [1, 5, 1])
  expect verdict_shown(tab) == "Move the sliders to fit it."
  before = tab.bounding_box("Gains")
  set_sliders(tab, [4, 4, 2])
  expect verdict_shown(tab).starts_with("That fits") and tab.bounding_box("Gains") == before
}

test "the laptop's own fit is only called good for a week that the log can forecast" {
  tab = open_game(after_weeks_of(11, :mei, [:light; 6], 9))
  click_all(tab, ["Equipment", "Buy the old laptop", "Training", "Enter Mei", "Build week for Mei"])

  tab.click("Find the best fit")
  expect text_of(tab, "#plan-mei .forecast") == "185 kg"
  expect verdict_shown(tab) == "That fits, but the log allows 185 to 194 kg on Saturday."

  tab.click("Taper week for Mei")
  expect text_of(tab, "#plan-mei .forecast") == "195 kg"
  expect verdict_shown(tab) == "That's a good fit."
}

test "Friday's session changes Saturday's forecast, and Saturday's doesn't" {
  tab = open_game(Game(1))
  before = text_of(tab, "#plan-ada .forecast")
  tab.click("Ada, Saturday: Solid")
  expect text_of(tab, "#plan-ada .forecast") == before
  tab.click("Ada, Friday: Heavy")
  expect text_of(tab, "#plan-ada .forecast") > before
}

test "each lifter keeps their own guess" {
  tab = open_game(Game(1))
  tab.type("Recovers", "1")
  tab.click("Bruno, Monday: Heavy")
  expect text_of(tab, "#log h2") == "Bruno's log" and tab.value("Recovers") == "3"
  tab.reload()
  expect tab.value("Recovers") == "1"
}

test "the Tires slider reads as a phrase at every level" {
  tab = open_game(Game(1))
  for at, words in ["very little", "a little", "as most do", "easily", "very easily"] {
    tab.type("Tires", "{at + 1}")
    expect tab.texts(css(".dials span"))[1] == "Tires {words}"
    expect tab.attribute("Tires", "aria-valuetext") == words
  }
}

test "only a club with a laptop can have the fit found for it" {
  expect not open_game(Game(1)).is_visible("Find the best fit")

  var game = Game(1)
  expect game.buy(:laptop)
  tab = open_game(game)
  tab.click(role(:button, "Find the best fit"))
  expect tab.has_text(css("#fit"), "That's a good fit.")
}

// The height of one of the chart's lines at this distance across.
fn height_of(tab: BrowserTab, line: Str, x: F64) -> F64 {
  for point in (tab.attribute(css("#log polyline{line}"), "points") else "").words() {
    (across, down) = point.cut(',')
    if across.to_float() == x { return down?.to_float() else break }
  }

  panic("{line} has no point at {x}")
}

test "Saturday's ring is on the forecast line, and the gap above it is the tiredness" {
  tab = open_game(Game(1))
  tab.click("Taper week for Ada")
  (x, y) = (number(tab, "#log .saturday", "cx"), number(tab, "#log .saturday", "cy"))
  expect height_of(tab, ".forecast", x) == y

  gap = kilos_at(tab, "#log", height_of(tab, ".fitness", x)) - kilos_at(tab, "#log", y)
  expect text_of(tab, "#plan-ada .tired") == "{gap.to_fixed(0)} kg tired"
}

// One of the chart's lines, in kilograms, for the last nine mornings: from the Sunday after the
// meet.
fn after_the_meet(tab: BrowserTab, line: Str) -> List<F64> {
  points = (tab.attribute(css("#log polyline{line}"), "points") else "").words().list()
  points[points.size - 9..].map(point => {
    kilos_at(tab, "#log", point.cut(',').1?.to_float() else panic("{point} isn't a point"))
  })
}

// In week 4 she's still worn from the Dockyard Cup, so that meet costs her fitness too.
test "with the true rates, the chart shows all that a meet will cost, and the readings bear it out" {
  var game = career(4, each(0, 3), Coach { meets: [:dockyard], invests: false })
  game.set_guess(:ada, game.club.lifters[0].rates)
  tab = open_game(game)
  tab.click("Enter Ada")
  shown = after_the_meet(tab, ".forecast")

  game = saved_game(tab)
  play_week(edit game)
  game.set_plan(:ada, game.week, [:rest; 6])
  expect game.train()
  log = game.club.lifters[0].log
  for day, entry in log[log.size - 9..] {
    expect shown[day].is_near(F64(entry.reading) / 1000.0, shown[day] * 0.02)
  }
}

test "entering someone who competed last week drops their fitness on the chart by 7 kg" {
  tab = open_game(career(1, 3, Coach { meets: [:dockyard], invests: false }))
  tab.click("Taper week for Ada")
  at_home = after_the_meet(tab, ".fitness")[0]
  tab.click("Enter Ada")
  expect (at_home - after_the_meet(tab, ".fitness")[0]).is_near(7.0, 0.3)
}
