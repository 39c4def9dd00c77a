import test_tabs { BrowserTab, css, wait }
import ../helpers { click_all, open_game, saved_game, text_of, train_week }
import ../rules/coaches { Coach, big_meets, career, nobody_goes }
import ../rules/game { Game }
import ./season_helpers {
  build, build_to_solid, days, expect_runs, forecasts, keep_a_solid_week, money, open_season,
  peak_for_the_nationals, recover, shown, six_solid, taper,
}

with test_tabs

const warning = "Back to back: costs up to 7 kg of fitness."

fn shortfall(tab: BrowserTab) -> List<Text> { tab.texts(css("#bill strong")) }

fn compete(tab: BrowserTab) {
  tab.set_frame_rate(5)
  train_week(tab, button: "Train, then compete")
  click_all(tab, ["Skip to the end", "Skip", css(".home")])
  wait(1s)
}

test "a booking, a taper and a hotel each show in their own week, and in none before it" {
  tab = open_season(Game(1))
  peak_for_the_nationals(tab, control => tab.click(control))
}

test "the Casino is back to back with the Nationals, and the Gala isn't" {
  tab = open_season(Game(1))
  click_all(tab, ["Bruno, week 12", "Book Bruno for the Nationals", "Taper week for Bruno"])
  click_all(tab, ["Bruno, week 11", "Book Bruno for the Casino Cash Night"])
  expect shown(tab, "bruno", 11) == ["206 kg", "Beats 2 of 5"] and money(tab, 11)[0] == "Costs $56"
  expect shown(tab, "bruno", 12) == ["206 kg", "Beats 0 of 5", warning]
  expect money(tab, 12)[1] == "$6 left"

  tab.click("Book Bruno for the Casino Cash Night")
  click_all(tab, ["Bruno, week 10", "Book Bruno for the Miners' Gala"])
  expect forecasts(tab, "bruno")[9..] == ["210 kg", "203 kg", "215 kg"]
  expect tab.count(css(".worn")) == 0
}

test "the forecasts follow the sliders" {
  tab = open_season(Game(1))
  for (name, levels) in [("Bruno", [2, 4, 5]), ("Mei", [4, 2, 1])] {
    click_all(tab, ["{name}, week 12", "Book {name} for the Nationals", "Taper week for {name}"])
    for at, slider in ["Gains", "Tires", "Recovers"] { tab.type(slider, "{levels[at]}") }
  }

  expect shown(tab, "bruno", 12)[0] == "220 kg" and shown(tab, "mei", 12)[0] == "194 kg"
  for name in ["Bruno", "Mei"] { click_all(tab, ["{name}, week 11", "Taper week for {name}"]) }
  expect shown(tab, "bruno", 12)[0] == "218 kg" and shown(tab, "mei", 12)[0] == "197 kg"
}

test "what's planned is saved, comes with its week, and then gives way to the usual plan" {
  tab = open_season(Game(1))
  click_all(tab, ["Mei, week 1", "Mei, Monday: Heavy", "Mei, Monday: Massage"])
  for week in 1..=12 {
    expect days(tab, "mei", week) == "Rest, Light, Solid, Light, Heavy, Solid"
  }

  click_all(tab, ["Mei, week 2", "Recover week for Mei", "Bruno, week 2", "Taper week for Bruno"])
  click_all(tab, ["Bruno, week 3", "Copy week 2 for Bruno", "Book Bruno for the Dockyard Cup"])
  tab.click("Train $14 for the Dockyard Cup")
  tab.reload()

  train_week(tab)
  expect tab.texts(css("#plan-mei .day")) == ["Rest", "Rest", "Light", "Light", "Solid", "Solid"]
  expect tab.texts(css("#plan-bruno .day")) == ["Solid", "Light", "Light", "Rest", "Rest", "Rest"]
  tab.click("Mei, Monday: Rest")
  train_week(tab)
  expect tab.texts(css("#plan-mei .day")) == ["Rest", "Light", "Solid", "Light", "Heavy", "Solid"]
  expect tab.texts(css("#plan-bruno .day")) == ["Solid", "Light", "Light", "Rest", "Rest", "Meet"]
  expect tab.is_checked("Enter Bruno") and tab.is_checked("Train $14")
  expect text_of(tab, "#bill") == "This week costs $29: entries $15, travel $14."
  expect text_of(tab, "#cash") == "$120"

  compete(tab)
  expect tab.texts(css("#plan-bruno .day"))
    == ["Heavy", "Light", "Solid", "Light", "Heavy", "Solid"]
  expect text_of(tab, "#week") == "4" and tab.has_text(css("#bill"), "Nobody is entered")
}

test "a week that can't be paid for stops nothing until it comes, and nobody is withdrawn" {
  tab = open_season(Game(1))
  tab.click("Ada, week 3")
  for name in ["Ada", "Bruno", "Mei"] { tab.click("Book {name} for the Dockyard Cup") }
  tab.click("Hotel $32 for the Dockyard Cup")
  expect money(tab, 3) == ["Costs $141", "$21 short"]
  expect shortfall(tab) == ["Without prizes, you're $21 short in week 3."]

  for _ in 0..2 { train_week(tab) }
  expect ["Ada", "Bruno", "Mei"].all(name => tab.is_checked("Enter {name}"))
  expect shortfall(tab) == ["You're $21 short."]
  before = saved_game(tab)
  tab.press_in("Train, then compete", "enter")
  wait(2s)
  expect saved_game(tab) == before

  // The two sets of buttons for this week's travel agree.
  tab.click("Van $4 for the Dockyard Cup")
  expect tab.is_checked("Van $4") and tab.is_checked("Van $4 for the Dockyard Cup")
  expect money(tab, 3) == ["Costs $57", "$63 left"] and shortfall(tab) == []
  train_week(tab, button: "Train, then compete")
  expect text_of(tab, "#cash") == "$63"
}

test "pencilled massages are billed, and Usual rubs them out but leaves the booking" {
  tab = open_season(Game(1))
  click_all(tab, ["Bruno, week 12", "Taper week for Bruno"])
  for day in ["Friday", "Saturday"] {
    for session in ["Rest", "Light", "Solid", "Heavy"] { tab.click("Bruno, {day}: {session}") }
  }

  tab.click("Book Bruno for the Nationals")
  expect money(tab, 12)[0] == "Costs $70"
  tab.click("Mei, week 5")
  for day in 1..=6 {
    button = css("#week-editor .day:nth-child({day})")
    while tab.texts(button) != ["Massage"] { tab.click(button) }
  }

  expect money(tab, 5) == ["Costs $72", "$48 left"]
  expect shortfall(tab) == ["Without prizes, you're $22 short in week 12."]
  click_all(tab, ["Usual week for Mei", "Bruno, week 12", "Usual week for Bruno"])
  expect tab.is_checked("Book Bruno for the Nationals") and shortfall(tab) == []
  expect money(tab, 12) == ["Costs $58", "$62 left"] and tab.count(css(".pencilled")) == 0
}

test "a meet week that's made usual needs no copying" {
  set_time_limit(2m)
  tab = open_season(Game(1))
  for name in ["Ada", "Bruno", "Mei"] {
    for week in 1..=12 {
      tab.click("{name}, week {week}")
      expect tab.is_visible("Build week for {name}") and not tab.is_visible("Make usual for {name}")
    }
  }

  click_all(tab, ["Training"] + build_to_solid())
  expect tab.count(css("button", text: "Make usual")) == 0
  click_all(tab, ["Enter Bruno", "Season", "Bruno, week 1"])
  for week in 2..=12 { expect days(tab, "bruno", week) == build }
  expect shown(tab, "bruno", 12) == ["214 kg"] and tab.is_visible("Make usual for Bruno")

  tab.click("Training")
  expect tab.count(css("button", text: "Make usual")) == 1
  expect tab.attribute("Make usual for Bruno", "aria-pressed") == "false"
  tab.click("Make usual for Bruno")
  expect tab.attribute("Make usual for Bruno", "aria-pressed") == "true"
  expect tab.is_focused("Make usual for Bruno") and tab.is_checked("Enter Bruno")
  tab.click("Season")
  for week in 2..=12 {
    expect ["ada", "bruno", "mei"].map(name => days(tab, name, week)) == [build, six_solid, build]
  }

  expect forecasts(tab, "bruno")[1..]
    == [179, 191, 195, 198, 201, 205, 208, 210, 213, 215, 218].map(it => "{it} kg")
}

test "a later week that's made usual leaves a pencilled taper alone, until it's rubbed out" {
  tab = open_season(Game(1))
  keep_a_solid_week(tab, control => tab.click(control))
}

test "a later week that's made usual leaves the days and forecasts before it alone" {
  tab = open_season(Game(1))
  click_all(tab, ["Bruno, week 6"] + build_to_solid())
  earlier = forecasts(tab, "bruno")[..5].list()
  tab.click("Make usual for Bruno")
  for week in 1..=12 {
    expect days(tab, "bruno", week) == if week < 6 { build } else { six_solid }
  }

  expect forecasts(tab, "bruno")[..5] == earlier and tab.count(css(".pencilled")) == 0
  expect not tab.is_visible("Make usual for Bruno") and tab.is_focused(css(".shortcuts"))
}

fn solid_from_week_six() -> BrowserTab {
  tab = open_season(Game(1))
  click_all(tab, ["Bruno, week 6"] + build_to_solid() + ["Make usual for Bruno", "Bruno, week 1"])
  tab
}

test "withdrawing a lifter pencils in the week that they had, and changes no later one" {
  set_time_limit(2m)
  tab = solid_from_week_six()
  entry = "Enter Bruno for the Church Hall Open"
  click_all(tab, [entry, "Taper week for Bruno", entry])
  for _ in 0..2 {
    expect_runs(tab, "bruno", [(taper, 1), (build, 4), (six_solid, 7)])
    expect shown(tab, "bruno", 12) == ["217 kg"] and tab.is_visible("Make usual for Bruno")
    expect tab.is_visible("Pencilled, for this week only")
    tab.reload()
    click_all(tab, ["Season", "Bruno, week 1"])
  }

  tab.click("Usual week for Bruno")
  expect_runs(tab, "bruno", [(build, 5), (six_solid, 7)])
  expect shown(tab, "bruno", 12) == ["218 kg"]
  click_all(tab, ["Enter Ada", "Enter Ada"])
  expect tab.count(css(".pencilled")) == 0

  click_all(tab, ["Mei, week 1", "Recover week for Mei", "Enter Mei", "Enter Mei"])
  expect_runs(tab, "mei", [(recover, 1), (build, 11)])
  expect text_of(tab, ".pencilled .plan") == "Pencilled: Recover"
}

test "a change at home is usual until the week that was made usual, which can be changed in turn" {
  set_time_limit(2m)
  tab = solid_from_week_six()
  tab.click("Taper week for Bruno")
  expect_runs(tab, "bruno", [(taper, 5), (six_solid, 7)])
  expect shown(tab, "bruno", 12) == ["211 kg"]
  tab.click("Build week for Bruno")
  expect shown(tab, "bruno", 12) == ["218 kg"]

  tab.click("Taper week for Bruno")
  for _ in 0..5 { train_week(tab) }
  expect_runs(tab, "bruno", [(six_solid, 7)])
  click_all(tab, ["Bruno, week 6", "Build week for Bruno"])
  expect_runs(tab, "bruno", [(build, 7)])
}

test "a copied week keeps its plan when the week before it, or the usual plan, is changed" {
  tab = open_season(Game(1))
  click_all(tab, ["Mei, week 2", "Recover week for Mei", "Mei, week 3", "Copy week 2 for Mei"])
  click_all(tab, ["Mei, week 5", "Copy week 4 for Mei", "Mei, week 2", "Usual week for Mei"])
  click_all(tab, ["Mei, week 1", "Taper week for Mei"])
  expect_runs(tab, "mei", [(taper, 2), (recover, 1), (taper, 1), (build, 1), (taper, 7)])
  expect [3, 5].map(week => text_of(tab, "#cell-mei-{week} .plan"))
    == ["Pencilled: Recover", "Pencilled: Build"]
  expect tab.count(css(".pencilled")) == 2 and shown(tab, "mei", 12) == ["193 kg"]
}

test "a booking that's taken back leaves the week's plan, and its travel for the next to be booked" {
  tab = open_season(Game(1))
  booking = "Book Bruno for the Dockyard Cup"
  click_all(tab, ["Bruno, week 3", "Taper week for Bruno", booking])
  click_all(tab, ["Train $14 for the Dockyard Cup", booking])
  expect text_of(tab, "#cell-bruno-3 .plan") == "Pencilled: Taper"
  expect shown(tab, "bruno", 3) == ["196 kg"] and money(tab, 3) == ["Costs nothing", "$120 left"]

  tab.reload()
  click_all(tab, ["Season", "Ada, week 3", "Book Ada for the Dockyard Cup"])
  expect text_of(tab, "#heading-3 span") == "Dockyard Cup by train"
  expect money(tab, 3) == ["Costs $29", "$91 left"]
}

test "Make usual shows as pressed only while this week's plan is usual to the end of the season" {
  set_time_limit(2m)
  tab = open_season(Game(1))
  click_all(tab, ["Bruno, week 6", "Recover week for Bruno", "Make usual for Bruno"])
  click_all(tab, ["Bruno, week 1", "Enter Bruno for the Church Hall Open"])
  expect tab.attribute("Make usual for Bruno", "aria-pressed") == "false"
  expect shown(tab, "bruno", 12) == ["212 kg"]

  tab.click("Make usual for Bruno")
  expect tab.attribute("Make usual for Bruno", "aria-pressed") == "true"
  expect_runs(tab, "bruno", [(build, 11)])
  expect shown(tab, "bruno", 12) == ["213 kg"]

  tab.click("Taper week for Bruno")
  expect tab.attribute("Make usual for Bruno", "aria-pressed") == "false"
  expect_runs(tab, "bruno", [(build, 11)])
}

test "making an earlier week usual replaces a later one that was made usual" {
  tab = solid_from_week_six()
  click_all(tab, ["Bruno, week 3", "Recover week for Bruno", "Make usual for Bruno"])
  expect_runs(tab, "bruno", [(build, 2), (recover, 10)])
}

test "a pencilled week that has come can be made usual, and then replaced like any other" {
  tab = open_season(Game(1))
  click_all(tab, ["Mei, week 2", "Recover week for Mei", "Training"])
  train_week(tab)
  tab.click("Mei, Monday: Rest")
  expect tab.is_visible("Pencilled, for this week only")
  tab.press_in("Make usual for Mei", "enter")
  expect not tab.is_visible("Pencilled, for this week only")
  expect not tab.is_visible("Make usual for Mei") and tab.is_focused(css("#plan-mei .shortcuts"))

  tab.reload()
  train_week(tab)
  expect tab.texts(css("#plan-mei .day")) == ["Light", "Rest", "Light", "Light", "Solid", "Solid"]
  click_all(tab, ["Build week for Mei", "Season"])
  for week in 3..=12 { expect days(tab, "mei", week) == build }
}

test "a massage that's made usual is billed in every week, and warned of" {
  tab = open_season(Game(1))
  click_all(tab, ["Enter Ada", "Ada, week 2", "Ada, Saturday: Solid", "Ada, Saturday: Heavy"])
  expect money(tab, 2)[0] == "Costs $12" and money(tab, 12)[1] == "$108 left"
  tab.click("Make usual for Ada")
  for week in 2..=12 { expect money(tab, week)[0] == "Costs $12" }
  expect shortfall(tab) == ["Without prizes, you're $12 short in week 12."]
  expect text_of(tab, "#cash") == "$120"
}

test "next season starts with the plan that was made usual, and not with a later change" {
  tab = open_game(Game(1))
  for _ in 0..11 { train_week(tab) }
  click_all(tab, ["Enter Ada", "Taper week for Ada", "Make usual for Ada", "Recover week for Ada"])
  compete(tab)
  tab.click("Start season 2")
  wait(1s)
  expect tab.texts(css("#plan-ada .day")) == ["Solid", "Light", "Light", "Rest", "Rest", "Rest"]
  tab.click("Season")
  expect days(tab, "ada", 12) == "Solid, Light, Light, Rest, Rest, Rest"
  expect tab.count(css(".pencilled")) == 0
}

test "only three lifters can be booked for a later meet" {
  tab = open_season(career(1, 9, Coach { meets: big_meets }))
  tab.click("Tomas, week 12")
  for name in ["Ada", "Bruno", "Mei"] { tab.click("Book {name} for the Nationals") }
  expect tab.is_disabled("Book Tomas for the Nationals")
  click_all(tab, ["Book Ada for the Nationals", "Book Tomas for the Nationals"])
  expect saved_game(tab).trip_for(11)?.party == [:bruno, :mei, :tomas]
}

test "a new season has nothing planned, and its first meet is back to back with the Nationals" {
  tab = open_season(career(1, 10, nobody_goes))
  click_all(tab, ["Ada, week 12", "Book Ada for the Nationals", "Taper week for Ada"])
  train_week(tab)
  compete(tab)
  tab.click("Start season 2")
  wait(1s)
  tab.click("Season")
  expect days(tab, "ada", 1) == "Heavy, Light, Solid, Light, Heavy, Solid"
  expect tab.count(css(".pencilled, .going")) == 0

  click_all(tab, ["Enter Ada", "Mei, week 1", "Enter Mei for the Church Hall Open"])
  expect tab.texts(css(".saturday .worn")) == ["Ada {warning}"] and tab.is_checked("Enter Mei")
  expect shown(tab, "ada", 1).has(warning) and shown(tab, "mei", 1).size == 2
}

test "nothing can be planned while a week goes by" {
  tab = open_season(Game(1))
  click_all(tab, ["Ada, week 3", "Train the week"])
  expect tab.is_disabled("Taper week for Ada") and tab.is_disabled("Book Ada for the Dockyard Cup")
  wait(2s)
  expect not tab.is_disabled("Taper week for Ada")
}
