// Shared by the tests of "Season": opening it, reading it back, and two seasons to plan in it.
import test_tabs { BrowserTab, css }
import ../helpers { open_game, text_of }
import ../rules/coaches { Coach, big_meets, career }
import ../rules/game { Game }
import ../rules/training { Template }

pub fn open_season(game: Game, has_touch: Bool = false) -> BrowserTab {
  tab = open_game(game, has_touch: has_touch)
  tab.click("Season")
  tab
}

// The third week of the last season, with six lifters and something planned for each.
pub fn busy_season() -> Game {
  var game = career(10, 26, Coach { meets: big_meets, studies: true })
  expect game.club.lifters.size == 6
  game.set_going(:imani, game.week, true)
  for week in 27..=35 {
    for at, lifter in copy game.club.lifters {
      if (week + at) % 3 == 0 or week == 35 { game.set_going(lifter.person, week, true) }
      if (week + at) % 6 == 0 { game.set_plan(lifter.person, week, Template.taper.plan) }
    }
  }

  game
}

// What one lifter's week shows, apart from its days.
pub fn shown(tab: BrowserTab, person: Str, week: Int) -> List<Text> {
  tab.texts(css("#cell-{person}-{week} :is(.total, .beats, .worn)"))
}

pub fn days(tab: BrowserTab, person: Str, week: Int) -> Text {
  tab.attribute(css("#cell-{person}-{week} .days"), "aria-label") else panic("it has days")
}

pub fn money(tab: BrowserTab, week: Int) -> List<Text> { tab.texts(css("#money-{week} > *")) }

pub fn forecasts(tab: BrowserTab, person: Str) -> List<Text> {
  tab.texts(css("[id^=cell-{person}] .total"))
}

// A week's days, as `days` reads them.
pub const six_solid = "Solid, Solid, Solid, Solid, Solid, Solid"
pub const build = "Heavy, Light, Solid, Light, Heavy, Solid"
pub const taper = "Solid, Light, Light, Rest, Rest, Rest"
pub const recover = "Rest, Rest, Light, Light, Solid, Solid"

// The season ends with each of these plans, for so many weeks in a row.
pub fn expect_runs(tab: BrowserTab, person: Str, runs: [(Str, Int)]) {
  plans = runs.flat_map(((plan, weeks)) => List.filled(weeks, "{plan}"))
  expect List.filled_by(plans.size, at => days(tab, person, 13 - plans.size + at)) == plans
}

// The presses that turn Bruno's Build into six Solid days.
pub fn build_to_solid() -> List<Text> {
  from_heavy = ["Heavy", "Massage", "Rest", "Light"]
  from_heavy.map(session => "Bruno, Monday: {session}")
    + ["Bruno, Tuesday: Light", "Bruno, Thursday: Light"]
    + from_heavy.map(session => "Bruno, Friday: {session}")
}

// Each step is made by `press`, which is given the label of a control.
pub fn peak_for_the_nationals(tab: BrowserTab, press: fn(Str)) {
  earlier = forecasts(tab, "bruno")[..11].list()
  press("Bruno, week 12")
  for (control, total, beats, bill, left) in [
    ("Book Bruno for the Nationals", 211, 0, 58, 62),
    ("Taper week for Bruno", 217, 1, 58, 62),
    ("Hotel $64 for the Nationals", 220, 2, 114, 6),
  ] {
    press(control)
    expect shown(tab, "bruno", 12) == ["{total} kg", "Beats {beats} of 5"]
    expect text_of(tab, "#week-editor header p") == "Saturday {total} kg Beats {beats} of 5"
    expect money(tab, 12) == ["Costs ${bill}", "${left} left"]
    expect forecasts(tab, "bruno")[..11] == earlier and text_of(tab, "#cash") == "$120"
    expect tab.texts(css(".season .money span"))[..11] == List.filled(11, "$120 left")
  }
}

// Each step is made by `press`, which is given the label of a control.
pub fn keep_a_solid_week(tab: BrowserTab, press: fn(Str)) {
  for control in ["Bruno, week 1", "Enter Bruno for the Church Hall Open", "Bruno, week 2"]
      + build_to_solid() {
    press(control)
  }

  for control in [
    "Bruno, week 12",
    "Taper week for Bruno",
    "Book Bruno for the Nationals",
    "Train $28 for the Nationals",
  ] {
    press(control)
  }

  expect shown(tab, "bruno", 12)[0] == "218 kg"
  for control in ["Bruno, week 2", "Make usual for Bruno"] { press(control) }
  for week in 2..=11 { expect days(tab, "bruno", week) == six_solid }
  expect tab.count(css(".pencilled")) == 1
    and text_of(tab, "#cell-bruno-12 .plan") == "Pencilled: Taper"
  expect shown(tab, "bruno", 12) == ["221 kg", "Beats 2 of 5"] and money(tab, 12)[0] == "Costs $78"

  for control in ["Bruno, week 12", "Usual week for Bruno"] { press(control) }
  expect days(tab, "bruno", 12) == "Solid, Solid, Solid, Solid, Solid, Meet"
  expect shown(tab, "bruno", 12) == ["216 kg", "Beats 1 of 5"]
}
