// The season by finger and by keyboard, in small windows.
import test_tabs { BrowserTab, css }
import ../helpers { expect_focus_in_sight, is_on_screen, open_game, tab_to }
import ../rules/game { Game }
import ./season_helpers { busy_season, keep_a_solid_week, open_season, peak_for_the_nationals }

with test_tabs

test "a finger can plan a peak on a small phone" {
  set_time_limit(2m)
  tab = open_game(Game(1), has_touch: true)
  tab.resize(320, 640)
  tab.tap("Season")
  peak_for_the_nationals(tab, control => {
    tab.tap(control)
    expect not tab.overflows_horizontally(css("html"))
    if control == "Bruno, week 12" { expect_focus_in_sight(tab, 320) }
  })

  tab.tap("Done")
  expect tab.count(css("#week-editor")) == 0 and tab.is_focused("Bruno, week 12")
}

test "the keyboard alone can plan a peak, and its focus is never lost or hidden" {
  set_time_limit(3m)
  tab = open_game(Game(1))
  tab.resize(800, 600)
  while not tab.is_focused("Training") { tab.press("tab") }
  tab.press("right")
  peak_for_the_nationals(tab, control => {
    is_travel = control.starts_with("Hotel")
    stop = if is_travel { "Van $8 for the Nationals" } else { control }
    tab_to(tab, stop, if control.starts_with("Taper") { "shift+tab" } else { "tab" }, 800)
    expect_focus_in_sight(tab, 800)

    tab.press(if is_travel { "right" } else { "space" })
    if is_travel { tab.press("right") }
    expect_focus_in_sight(tab, 800)
    expect not tab.overflows_horizontally(css("html"))
  })

  tab.press("escape")
  expect tab.count(css("#week-editor")) == 0 and tab.is_focused("Bruno, week 12")
  expect_focus_in_sight(tab, 800)
}

test "a finger can make a week usual on a small phone" {
  set_time_limit(3m)
  tab = open_game(Game(1), has_touch: true)
  tab.resize(320, 640)
  tab.tap("Season")
  keep_a_solid_week(tab, control => {
    tab.tap(control)
    expect not tab.overflows_horizontally(css("html")) and tab.count(css(":focus")) == 1
    if control == "Make usual for Bruno" { expect_focus_in_sight(tab, 320) }
  })
}

test "the keyboard alone can make a week usual, and the row keeps the focus when the button goes" {
  set_time_limit(5m)
  tab = open_game(Game(1))
  tab.resize(800, 600)
  while not tab.is_focused("Training") { tab.press("tab") }
  tab.press("right")
  keep_a_solid_week(tab, control => {
    is_travel = control.starts_with("Train")
    stop = if is_travel { "Van $8 for the Nationals" } else { control }
    is_above = tab.bounding_box(stop).y < tab.bounding_box(css(":focus")).y - 10.0
    tab_to(tab, stop, if is_above { "shift+tab" } else { "tab" }, 800)
    expect_focus_in_sight(tab, 800)

    tab.press(if is_travel { "right" } else { "space" })
    expect_focus_in_sight(tab, 800)
    expect not tab.overflows_horizontally(css("html"))
    if control == "Make usual for Bruno" { expect tab.is_focused(css(".shortcuts:focus-visible")) }
  })
}

test "after Usual in a meet week, the next press on a small phone lands where it was aimed" {
  var game = Game(1)
  game.set_plan(:bruno, 2, [:rest; 6])
  game.set_going(:bruno, 2, true)
  for _ in 0..2 { expect game.train() }
  has_touch = each(true, false)
  tab = open_game(game, has_touch: has_touch)
  tab.resize(320, 640)
  for control in ["Usual week for Bruno", "Taper week for Mei"] {
    if has_touch { tab.tap(control) } else { tab.click(control) }
    expect tab.count(css(".lifter :focus")) == 1
  }

  expect tab.texts(css("#plan-mei .day")) == ["Solid", "Light", "Light", "Rest", "Rest", "Rest"]
}

test "the arrow keys cross six lifters' weeks, in sight all the way, and stop at the edges" {
  set_time_limit(3m)
  (width, height) = each((320, 640), (1366, 768))
  tab = open_season(busy_season())
  tab.resize(width, height)
  tab.focus("Ada, week 3")
  for (key, presses, end) in [
    ("down", 10, "Ada, week 12"),
    ("right", 6, "Sigrid, week 12"),
    ("up", 10, "Sigrid, week 3"),
    ("left", 6, "Ada, week 3"),
  ] {
    for _ in 0..presses {
      tab.press(key)
      expect_focus_in_sight(tab, width)
    }

    expect tab.is_focused(end)
  }
}

test "six lifters' weeks fit at any width, with a week open" {
  set_time_limit(2m)
  tab = open_season(busy_season())
  tab.click("Mei, week 12")
  for width in [320, 480, 560, 730, 800, 1000, 1366] {
    tab.resize(width, 700)
    for box in ["html", ".season", "#cell-mei-12", "#week-editor", "[role=tablist]"] {
      expect not tab.overflows_horizontally(css(box))
    }
  }
}

test "Make usual fits at any width, under Season and under Training" {
  set_time_limit(2m)
  var game = busy_season()
  for lifter in copy game.club.lifters {
    game.set_plan(lifter.person, 27, [:massage; 6])
    game.make_usual(lifter.person, 27)
  }

  tab = open_season(game)
  (opener, name) = each(("Bruno, week 12", "Bruno"), ("Training", "Imani"))
  tab.click(opener)
  for width in [320, 480, 560, 730, 800, 1000, 1366] {
    tab.resize(width, 700)
    expect tab.is_visible("Make usual for {name}") and not tab.overflows_horizontally(css("html"))
  }
}

test "in a wide window the chart and the sliders stay in sight, and never cover the calendar" {
  tab = open_season(busy_season())
  tab.resize(1366, 768)
  expect not tab.bounding_box(css(".side")).overlaps(tab.bounding_box(css("#season-strip")))
  tab.click("Mei, week 8")
  expect is_on_screen(tab, css("#season-forecast svg"), 1366, 700)
    and is_on_screen(tab, "Gains", 1366, 700)
}

test "a day stays under the pointer when its first change pencils the week in" {
  tab = open_season(Game(1))
  tab.click("Ada, week 2")
  before = tab.bounding_box("Ada, Monday: Heavy")
  tab.click("Ada, Monday: Heavy")
  expect tab.bounding_box("Ada, Monday: Massage") == before
}

test "clicking about the season at random never breaks the page" {
  set_time_limit(2m)
  tab = open_season(busy_season())
  tab.set_frame_rate(5)
  tab.run_random_steps(60)
}
