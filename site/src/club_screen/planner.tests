import test_tabs { css }
import ../helpers { open_game, saved_game, text_of, train_week }
import ../rules/game { Game }

with test_tabs

test "clicking a day steps through the sessions, and that's what is trained" {
  tab = open_game(Game(1))
  tab.click("Mei, Monday: Heavy")
  tab.click("Mei, Monday: Massage")
  tab.click("Mei, Tuesday: Light")
  expect tab.texts(css("#plan-mei .day")) == ["Rest", "Solid", "Solid", "Light", "Heavy", "Solid"]
  expect tab.texts(css("#plan-ada .day")) == ["Heavy", "Light", "Solid", "Light", "Heavy", "Solid"]

  train_week(tab)
  mei = saved_game(tab).club.lifters[2]
  expect mei.log[21..].map(entry => entry.dose.work) == [0, 70, 70, 35, 100, 70, 0]
  expect text_of(tab, "#plan-mei .reading") == "{(mei.log[27].reading + 500) / 1000} kg today"
}

test "a shortcut fills in one lifter's week" {
  tab = open_game(Game(1))
  tab.click("Taper week for Bruno")
  expect tab.texts(css("#plan-bruno .day")) == ["Solid", "Light", "Light", "Rest", "Rest", "Rest"]
}

test "massages are billed, and a week that costs too much can't be trained" {
  var game = Game(1)
  expect game.train()
  game.set_plan(:ada, game.week, [:massage; 6])
  game.set_plan(:mei, game.week, [:massage, :massage, :massage, :massage, :heavy, :rest])
  tab = open_game(game)
  tab.click("Mei, Friday: Heavy")
  expect text_of(tab, "#bill") == "This week costs $132: massages $132. You're $12 short."
  expect tab.is_disabled("Train the week")

  tab.click("Mei, Friday: Massage")
  train_week(tab)
  expect text_of(tab, "#cash") == "$0"
}

test "a pencilled week says so when it comes, and Usual rubs it out without losing the focus" {
  var game = Game(1)
  game.set_plan(:mei, 1, [:light; 6])
  tab = open_game(game)
  expect not tab.is_visible("Usual week for Mei")
  train_week(tab)
  expect tab.texts(css("#plan-mei .day")) == List.filled(6, "Light")
  expect tab.texts(css(".pencil")) == ["Pencilled, for this week only"]

  tab.press_in("Usual week for Mei", "enter")
  expect tab.texts(css("#plan-mei .day")) == ["Heavy", "Light", "Solid", "Light", "Heavy", "Solid"]
  expect tab.is_focused("Usual week for Mei") and tab.count(css(".pencil")) == 0
  tab.press("shift+tab")
  expect tab.is_focused("Recover week for Mei") and not tab.is_visible("Usual week for Mei")
}
