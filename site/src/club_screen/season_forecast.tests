import test_tabs { BrowserTab, css, role }
import ../helpers { click_all, kilos_at, number, open_game, saved_game, text_of }
import ../rules/coaches { career, nobody_goes }
import ../rules/game { Game }
import ../rules/training { Template }
import ./season_helpers { open_season, shown }

with test_tabs

const chart = "#season-forecast"

// How high each point of the line is, from today on.
fn heights(tab: BrowserTab) -> List<F64> {
  points = tab.attribute(css(".season-line"), "points") else panic("there's no line")
  points.split(' ').list().map(point => point.cut(',').1?.to_float() else panic("it's a point"))
}

fn brunos_nationals() -> Game {
  var game = Game(1)
  game.set_going(:bruno, 11, true)
  game.set_plan(:bruno, 11, Template.taper.plan)
  game.set_going(:ada, 5, true)
  game
}

test "the chart has every day to week 12, and the chosen lifter's meets against their fields" {
  tab = open_season(brunos_nationals())
  tab.resize(each(390, 1366), 800)
  tab.click("Bruno's season")
  expect text_of(tab, "#log h2") == "Bruno's log" and saved_game(tab) == brunos_nationals()
  expect tab.attribute(css("{chart} svg"), "aria-label")
    == "Bruno's forecast to week 12. Nationals: 217 kg, against 211 to 245 kg."

  line = heights(tab)
  expect line.size == 1 + 12 * 7
  expect [5, 12, 75, 82].map(day => kilos_at(tab, chart, line[day]).round())
    == [185.0, 187.0, 212.0, 217.0]
  expect number(tab, "{chart} circle", "cy") == line[82] and text_of(tab, "{chart} .flag") == "217"
  expect number(tab, "{chart} circle", "cx")
    == number(tab, "{chart} .week:nth-last-of-type(2)", "x")

  strongest = number(tab, "{chart} rect", "y")
  expect kilos_at(tab, chart, strongest).round() == 245.0
  expect kilos_at(tab, chart, strongest + number(tab, "{chart} rect", "height")).round() == 211.0
}

test "the season's chart follows the sliders and the plans, while the log's keeps to this week" {
  tab = open_season(brunos_nationals())
  tab.click("Bruno, week 2")
  (line, log) = (heights(tab), tab.attribute(css("#log .forecast"), "points"))
  tab.click("Recover week for Bruno")
  expect heights(tab) != line and tab.attribute(css("#log .forecast"), "points") == log

  tab.click("Usual week for Bruno")
  for (slider, level) in [("Gains", "2"), ("Tires", "4"), ("Recovers", "5")] {
    tab.type(slider, level)
  }

  expect text_of(tab, "{chart} .flag") == "220"
}

test "in the last week, the season's chart has just that week" {
  tab = open_season(career(1, 11, nobody_goes))
  expect heights(tab).size == 8 and tab.texts(css("{chart} .week")) == ["12"]
  expect tab.count(css("{chart} circle")) == 0
}

test "Saturday's forecast is the same wherever it's shown, though the two charts run to different days" {
  tab = open_game(career(1, 11, nobody_goes))
  click_all(tab, ["Enter Bruno", "Train $28", "Taper week for Bruno"])
  expect text_of(tab, "#plan-bruno .forecast") == "222 kg"
  expect text_of(tab, "#log .flag") == "Saturday 222 kg"

  click_all(tab, ["Season", "Bruno, week 12"])
  expect shown(tab, "bruno", 12) == ["222 kg", "Beats 2 of 5"]
  expect text_of(tab, "#week-editor header p") == "Saturday 222 kg Beats 2 of 5"
  expect text_of(tab, "{chart} .flag") == "222"

  // Each line starts from today.
  expect tab.attribute(css("#log .forecast"), "points")?.words().list().size == 1 + 14
  expect heights(tab).size == 1 + 7
}

test "a later season's field has the same range wherever it's shown" {
  tab = open_season(career(1, 16, nobody_goes))
  range = "204 to 223 kg"
  expect text_of(tab, ".saturday p")
    .ends_with("the Regionals, where the field totals about {range}.")

  details = "2 hours away, and $30 a lifter. The field totals about {range}."
  tab.click(css("#season-strip .title", text: "Regionals"))
  expect tab.texts(role(:tooltip)) == ["Regionals: {details}"]
  tab.press("escape")

  click_all(tab, ["Ada, week 6", "Book Ada for the Regionals"])
  expect text_of(tab, "#week-editor .facts") == details
  expect tab.attribute(css("{chart} svg"), "aria-label")?.ends_with("against {range}.") == true
}

test "a line under the season's chart says that later weeks are rougher, whatever the fit" {
  tab = open_season(Game(1))
  tab.resize(each(320, 1366), 800)
  for (level, verdict) in [("3", "Move the sliders to fit it."), ("5", "That's a good fit.")] {
    for slider in ["Gains", "Tires"] { tab.type(slider, level) }
    expect text_of(tab, "#fit span") == verdict
    expect text_of(tab, "{chart} svg + p")
      == "The further ahead, the rougher the forecast, even with a good fit."
  }
}
