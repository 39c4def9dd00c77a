import json
import test_tabs { BrowserTab, becomes_true, css, open_tab, role, wait }
import ../career { storage_key }
import ../helpers { hold, open_game, saved_game, text_of }
import ../rules/game { Game }
import ../rules/sample_games { at_the_church_hall, lift_until, opener }
import ../rules/training { Template }

with test_tabs

fn wait_for_call(tab: BrowserTab) { expect becomes_true(60s, () => tab.count(css(".call")) == 1) }

fn lift(tab: BrowserTab, kilos: Int) {
  wait_for_call(tab)
  tab.type("Weight", "{kilos}")
  tab.click("Lift {kilos} kg")
}

fn adas_attempts(tab: BrowserTab) -> List<Text> {
  tab.texts(css("tr:has(.ours) .attempts > *")).filter(text => not text.is_empty())
}

test "rivals lift by themselves, and then the meet waits for the coach" {
  tab = open_game(at_the_church_hall([:ada]))
  tab.set_frame_rate(5)
  wait_for_call(tab)
  wait(30s)
  expect saved_game(tab) == opener(:ada)
  expect text_of(tab, ".desk h2") == "Ada Okafor"
    and text_of(tab, "#round") == "Snatch, attempt 1 of 3"
}

// Ada read 183 kg this morning, and snatches 45% of her total.
test "the bar, the odds and the place follow the weight that's dialed" {
  tab = open_game(opener(:ada))
  expect text_of(tab, "#advice") == "The warm-up suggests about 83 kg."
  expect tab.value("Weight") == "80" and text_of(tab, "#odds") == "Safe"
  expect tab.count(css(".plate")) == 4  // Each end has 25 and 5.

  tab.click("Heavier")
  expect tab.count(css(".plate")) == 6 and text_of(tab, ".loaded") == "81 kg"
  tab.type("Weight", "89")
  expect text_of(tab, "#odds") == "Out of reach" and tab.is_disabled("Heavier")
  expect text_of(tab, "#worth") == "Good for 1st so far"
}

test "the scoreboard doesn't give a lift away before the referees do" {
  tab = open_game(opener(:ada))
  lift(tab, 80)
  wait(1s)
  expect adas_attempts(tab).is_empty() and tab.count(css(".light.white")) == 0
  expect becomes_true(3s, () => tab.count(css(".light.white")) == 3)
  expect adas_attempts(tab) == ["80"] and tab.has_text(css("#verdict"), "Good lift!")
}

test "a reload in the middle of a miss doesn't take it back" {
  tab = open_game(opener(:ada))
  lift(tab, 89)
  wait(200ms)
  tab.reload()
  expect adas_attempts(tab) == ["89 missed"]
}

test "a double click takes one attempt" {
  tab = open_game(opener(:ada))
  tab.double_click("Lift 80 kg")
  expect saved_game(tab).board()?.turn() == (opener(:ada).board()?.turn() else 0) + 1
}

test "a whole meet: the best good lifts make the total, and the place is paid" {
  tab = open_game(opener(:ada))
  tab.set_frame_rate(5)
  tab.click("Watch the rivals lift")
  for kilos in [78, 80, 89, 96, 98, 107] { lift(tab, kilos) }
  expect becomes_true(60s, () => tab.count(css("#placings")) == 1)

  expect adas_attempts(tab) == ["78", "80", "89 missed", "96", "98", "107 missed"]
  expect tab.texts(css("tr:has(.ours) .counts")) == ["80", "98"]
  expect tab.texts(css(".total")) == ["179", "178", "175", "168", "166", "161"]
  expect tab.texts(css(".name b"))[..3] == ["Noor Ashby", "Ada Okafor", "Hal Dunmore"]
  expect tab.is_visible(role(:img, "The podium: Noor Ashby, Ada Okafor, Hal Dunmore"))
  expect text_of(tab, "#placings") == "Ada is 2nd with 178 kg, and wins $50."

  tab.click("Collect $50 and go home")
  wait(1s)
  expect tab.texts(css(".top-bar dd")) == ["1 of 3", "2", "$50", "$170"]
}

test "three misses put a lifter out, with nothing to collect" {
  tab = open_game(opener(:ada))
  tab.set_frame_rate(5)
  tab.click("Watch the rivals lift")
  for _ in 0..3 { lift(tab, 89) }
  expect becomes_true(60s, () => tab.is_visible("Go home"))
  expect text_of(tab, "#placings") == "Ada made no total."
  expect text_of(tab, "tr:has(.ours) .total") == "Out"
}

test "skipping to the end asks first, and works in the middle of a lift" {
  tab = open_game(opener(:ada))
  tab.click("Skip to the end")
  tab.press("escape")
  lift(tab, 80)
  tab.click("Skip to the end")
  tab.click(role(:button, "Skip"))
  expect adas_attempts(tab).size == 6 and tab.count(css("#placings")) == 1
}

test "a second tab on the same meet never lifts for the coach" {
  tab = open_game(at_the_church_hall([:ada]))
  other = open_tab("/")
  tab.set_frame_rate(5)
  other.set_frame_rate(5)
  wait(40s)
  expect saved_game(tab) == opener(:ada) and other.count(css(".call")) == 1
}

// A tab that's frozen in the background misses what the others save.
fn left_behind_by(newer: Game) -> BrowserTab {
  tab = open_game(opener(:ada))
  tab.store(:local, storage_key, json.encode(newer), is_heard: false)
  tab
}

test "a call from a tab that's behind doesn't use up a later attempt" {
  var newer = opener(:ada)
  newer.call(70)
  lift_until(edit newer, :ada)
  tab = left_behind_by(newer)
  tab.click("Lift 80 kg")
  expect saved_game(tab) == newer
}

test "a call from a tab that's behind isn't taken at another meet" {
  newer = each(opener(:mei, week: 3), opener(:mei, seed: 2))
  expect newer.board()?.turn() == opener(:ada).board()?.turn()
  tab = left_behind_by(newer)
  tab.click("Lift 80 kg")
  expect saved_game(tab) == newer
}

test "a tab that's behind doesn't skip to the end of another meet" {
  newer = each(opener(:mei, week: 3), opener(:mei, seed: 2))
  tab = left_behind_by(newer)
  tab.click("Skip to the end")
  tab.click(role(:button, "Skip"))
  expect saved_game(tab) == newer
}

test "a double click on the prize collects it once, and presses nothing at home" {
  var game = opener(:ada)
  game.let_finish()
  tab = open_game(game)
  tab.double_click(css(".home"))
  wait(1s)
  game.collect()
  expect saved_game(tab) == game
}

test "the arrow keys and Enter call a weight" {
  tab = open_game(opener(:ada))
  tab.press("left")
  tab.press("enter")
  wait(4s)
  expect adas_attempts(tab) == ["79"]
}

test "a key that's held on either way to call a weight takes one attempt" {
  (control, key) = each(("Weight", "enter"), ("Lift 80 kg", "enter"), ("Lift 80 kg", "space"))
  tab = open_game(opener(:ada))
  tab.set_frame_rate(5)
  tab.click("Watch the rivals lift")
  tab.focus(control)
  hold(tab, key, 12)
  wait_for_call(tab)
  expect adas_attempts(tab) == ["80"]
}

test "Heavier and Lighter keep the focus at their limits, where more presses do nothing" {
  game = opener(:bruno, plan: Template.build.plan)
  tab = open_game(game)
  expect tab.value("Weight") == "77"
  for (button, presses, kilos) in [("Heavier", 12, 86), ("Lighter", 20, 69)] {
    tab.focus(button)
    for _ in 0..presses { tab.press("enter") }
    expect text_of(tab, ".lift") == "Lift {kilos} kg" and saved_game(tab) == game
    expect tab.is_focused(button) and tab.is_disabled(button)
  }
}
