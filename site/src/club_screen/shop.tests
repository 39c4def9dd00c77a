import test_tabs { BrowserTab, css, wait }
import ../helpers { expect_focus_in_sight, hold, open_game, saved_game, text_of }
import ../rules/coaches { Coach, big_meets, career, play }
import ../rules/game { Game }

with test_tabs

test "a purchase is paid for once, and turns up in the gym" {
  tab = open_game(Game(1))
  tab.click("Equipment")
  expect text_of(tab, "#gear-sensor small") == "$60 short"
  expect text_of(tab, "#gear-sauna small") == "Needs the railway arch"

  tab.click("Buy the old laptop")
  expect text_of(tab, "#cash") == "$30" and text_of(tab, "#gear-laptop .offer") == "Owned"
  expect tab.count(css(".gym .owned")) == 1 and tab.is_visible("Find the best fit")
  expect tab.is_disabled("Buy the squat rack")
}

test "the week's money can't be spent while the week goes by" {
  var game = Game(1)
  game.set_plan(:ada, game.week, [:massage; 6])
  tab = open_game(game)
  tab.click("Equipment")
  tab.click("Train the week")
  expect tab.is_disabled("Buy the squat rack")
  wait(2s)
  expect text_of(tab, "#week") == "2" and text_of(tab, "#cash") == "$48"
}

test "winnings bring a recruit, who arrives with a log" {
  early = career(1, 1, Coach { meets: [:church_hall], invests: false })
  expect text_of(open_game(early), "#recruit")
    == "Tomas Wren will ask to join once the club has won ${400 - early.club.books.winnings()} more."

  tab = open_game(career(1, 6, Coach { meets: [:church_hall, :dockyard, :market], invests: false }))
  tab.click("Sign Tomas")
  tab.click("Tomas's log")
  expect tab.count(css("#log .reading")) == 21 and saved_game(tab).club.lifters.size == 4
  expect tab.has_text(css("#recruit"), "Imani Frost will ask")
}

test "after a signing the focus is in sight, at any desk and in any window" {
  set_time_limit(3m)
  (width, height) = each((1280, 720), (320, 640))
  tab = open_game(career(1, 6, Coach { meets: big_meets, invests: false }))
  tab.resize(width, height)
  tab.click(each("Training", "Season", "Equipment", "Results"))
  tab.press_in("Sign Tomas", "enter")
  expect saved_game(tab).club.lifters.size == 4
  expect_focus_in_sight(tab, width)
}

fn two_at_the_door() -> Game {
  var game = career(10, 34, Coach { meets: big_meets, invests: false })
  expect game.buy(:arch)
  game
}

test "the focus is in sight after a signing by a tap or a click just above the bottom bar" {
  set_time_limit(3m)
  has_touch = each(true, false)
  tab = open_game(two_at_the_door(), has_touch: has_touch)
  tab.resize(320, 1000)
  button = tab.bounding_box("Sign Tomas")
  tab.resize(320, (button.y + button.height + 90.0).to_int() else panic("it's a number"))
  if has_touch { tab.tap("Sign Tomas") } else { tab.click("Sign Tomas") }
  expect_focus_in_sight(tab, 320)
}

test "a held key signs one recruit, even if another is waiting" {
  tab = open_game(two_at_the_door())
  tab.focus("Sign Tomas")
  hold(tab, "enter", 1)
  expect saved_game(tab).club.lifters.size == 4 and tab.is_visible("Sign Imani")
}

test "the focus outlasts a week that was going by at the signing" {
  tab = open_game(career(1, 6, Coach { meets: big_meets, invests: false }))
  tab.click("Train the week")
  tab.press_in("Sign Tomas", "enter")
  wait(2s)
  expect text_of(tab, ":focus") == "No meet this week"
}

test "the last recruit leaves no doorstep, but still leaves a focus" {
  set_time_limit(2m)
  var game = Game(10)
  while game.club.next_recruit()?.person != :sigrid or game.club.is_full() {
    play(edit game, 1, Coach { meets: big_meets, studies: true })
  }

  game.start_season()
  tab = open_game(game)
  tab.resize(320, 640)
  tab.press_in("Sign Sigrid", "enter")
  expect tab.count(css(".doorstep")) == 0
  expect_focus_in_sight(tab, 320)
}

test "equipment whose price would leave a week unpaid says so, and can still be bought" {
  var game = Game(1)
  game.set_going(:bruno, 11, true)
  tab = open_game(game)
  tab.click("Equipment")
  expect text_of(tab, "#gear-laptop small") == "Would leave you $28 short in week 12."
  expect text_of(tab, "#gear-rack small") == "Would leave you $58 short in week 12."
  expect text_of(tab, "#gear-sensor small") == "$60 short"
  expect not tab.has_text(css("#bill"), "short")

  tab.click("Buy the old laptop")
  expect text_of(tab, "#cash") == "$30" and text_of(tab, "#gear-laptop .offer") == "Owned"
  expect text_of(tab, "#bill strong") == "Without prizes, you're $28 short in week 12."
}

test "the week that's named can be this one, and none is named if all can be paid for" {
  var game = Game(1)
  game.set_going(:ada, game.week, true)
  game.set_plan(:ada, game.week, [:massage, :rest, :rest, :rest, :rest, :rest])
  tab = open_game(game)
  tab.click("Equipment")
  expect text_of(tab, "#gear-rack small") == "Would leave you $12 short in week 1."
  expect tab.count(css("#gear-laptop small")) == 0
}
