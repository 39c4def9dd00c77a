import test_tabs { BrowserTab, css, wait }
import ../helpers { open_game, saved_game, text_of }
import ../rules/game { Game }

with test_tabs

fn hold(tab: BrowserTab, key: Str, seconds: Int) {
  tab.key_down(key)
  for _ in 0..seconds * 10 {
    wait(100ms)
    tab.key_repeat(key)
  }

  tab.key_up(key)
}

test "the focus stays on Train the week, and holding Enter trains just one" {
  tab = open_game(Game(1))
  tab.press_in("Train the week", "enter")
  wait(2s)
  expect text_of(tab, "#week") == "2" and tab.is_focused("Train the week")
  tab.press("enter")
  wait(2s)
  expect text_of(tab, "#week") == "3"
  hold(tab, "enter", 6)
  wait(2s)
  expect text_of(tab, "#week") == "4"
}

test "the focus stays on a week that the club can't pay for, and Enter does nothing" {
  var game = Game(1)
  game.set_plan(:ada, [:massage; 6])
  tab = open_game(game)
  tab.press_in("Train the week", "enter")
  wait(2s)
  expect text_of(tab, "#bill") == "This week costs $72: massages $72. You're $24 short."
  expect tab.is_focused("Train the week")

  tab.press("enter")
  expect tab.count(css(".day.now")) == 0
  wait(2s)
  expect text_of(tab, "#week") == "2" and text_of(tab, "#cash") == "$48"
}
