import test_tabs { css, wait }
import ../helpers { open_game, saved_game, text_of, train_week }
import ../rules/coaches { Coach, big_meets, career, nobody_goes }
import ../rules/game { Game }
import ../rules/people { Person }
import ../rules/sample_games { play_week }

with test_tabs

fn in_week(number: Int) -> Game { career(1, number - 1, nobody_goes) }

test "entering a lifter takes their Saturday, and leads to the meet" {
  tab = open_game(Game(1))
  expect tab.texts(css(".stakes b")) == ["$90", "$50", "$30", "$15", "$10"]
  expect tab.has_text(css("#bill"), "Nobody is entered")

  tab.click("Enter Mei")
  expect tab.texts(css("#plan-mei .day"))[5] == "Meet"
    and tab.texts(css("#plan-ada .day"))[5] == "Solid"
  train_week(tab, button: "Train, then compete")
  expect tab.texts(css(".name.ours b")) == ["Mei Tolland"]
}

test "the totals to beat are the five rivals', strongest first" {
  tab = open_game(Game(1))
  expect tab.texts(css(".stakes .rival")) == [180, 176, 172, 168, 164].map(it => "beat {it} kg")
}

test "fees and fares are charged for each lifter who's still entered" {
  tab = open_game(in_week(3))
  for name in ["Ada", "Bruno", "Mei", "Bruno"] { tab.click("Enter {name}") }
  expect text_of(tab, "#bill") == "This week costs $38: entries $30, travel $8."
  tab.click("Hotel $32")
  expect text_of(tab, "#bill") == "This week costs $94: entries $30, travel $64."
  train_week(tab, button: "Train, then compete")
  expect text_of(tab, "#cash") == "$26"
}

test "a hotel buys a better Saturday than the van, for those who go" {
  tab = open_game(in_week(11))
  tab.click("Enter Ada")
  by_van = tab.texts(css(".forecast.figure"))
  tab.click("Hotel $128")
  by_hotel = tab.texts(css(".forecast.figure"))
  expect by_hotel[0] > by_van[0] and by_hotel[1..] == by_van[1..]
}

test "only three lifters can be entered for this week's meet" {
  tab = open_game(career(1, 9, Coach { meets: big_meets }))
  for name in ["Ada", "Bruno", "Mei"] { tab.click("Enter {name}") }
  expect tab.is_disabled("Enter Tomas")
  tab.click("Enter Ada")
  tab.click("Enter Tomas")
  expect saved_game(tab).trip?.party == [:bruno, :mei, :tomas]
}

test "the calendar shows places behind and purses ahead" {
  game = career(1, 4, Coach { meets: [:church_hall] })
  expect game.club.books.placings[0].place == 1
  tab = open_game(game)
  expect tab.texts(css(".purse"))
    == ["1st", "Skipped", "Skipped", "$500", "$200", "$440", "$100", "$700", "$2,000"]
  expect text_of(tab, "[aria-current=step]") == "5"
  expect tab.has_text(css(".saturday p"), "Next Saturday is the Regionals")
}

test "a free week tells the field that next week's meet then has" {
  tab = open_game(in_week(17))
  notice = text_of(tab, ".saturday p")
  train_week(tab)
  [strongest, .., weakest] = tab.texts(css(".stakes .rival"))
      .map(it => it.replace("beat ", "").replace(" kg", ""))
    else panic("there's no field")
  expect notice.ends_with(
    "the Regionals, where the field totals about {weakest} to {strongest} kg."
  )
}

test "the keyboard can find out what a way of traveling does" {
  tab = open_game(in_week(3))
  tab.focus("Enter Mei")
  tab.press("tab")
  for words in ["Cramped", "Less than half as tiring", "doesn't tire at all"] {
    wait(1s)
    expect tab.has_text(css("body"), words)
    tab.press("right")
  }
}

test "the keyboard can find out what a later meet costs" {
  tab = open_game(Game(1))
  tab.focus("How to play")
  var seen = ""
  while not tab.is_focused("Training") {
    tab.press("tab")
    wait(1s)
    seen += tab.screen()
  }

  expect seen.contains("Regionals: 2 hours away, and $30 a lifter.")
}

test "a lifter who's entered the week after a meet is warned beside the boxes" {
  var game = in_week(3)
  for person in [Person.ada, :mei] { game.set_going(person, game.week, true) }
  play_week(edit game)
  tab = open_game(game)
  tab.click("Enter Bruno")
  expect tab.count(css(".worn")) == 0
  tab.click("Enter Mei")
  expect tab.texts(css(".saturday .worn")) == ["Mei Back to back: costs up to 7 kg of fitness."]
}
