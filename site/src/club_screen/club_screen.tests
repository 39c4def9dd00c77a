import test_tabs { BrowserTab, css, wait }
import ../helpers { expect_focus_in_sight, hold, open_game, saved_game, tab_to, text_of }
import ../rules/coaches { Coach, big_meets, nobody_goes }
import ../rules/game { Game }
import ../rules/sample_games { lift_until }
import ../rules/training { Session }

with test_tabs

test "the focus stays on Train the week, and holding Enter trains just one" {
  tab = open_game(Game(1))
  tab.press_in("Train the week", "enter")
  wait(2s)
  expect text_of(tab, "#week") == "2" and tab.is_focused("Train the week")
  tab.press("enter")
  wait(2s)
  expect text_of(tab, "#week") == "3"
  hold(tab, "enter", 6)
  wait(2s)
  expect text_of(tab, "#week") == "4"
}

test "the focus stays on a week that the club can't pay for, and Enter does nothing" {
  var game = Game(1)
  game.set_plan(:ada, game.week, [:massage; 6])
  tab = open_game(game)
  tab.press_in("Train the week", "enter")
  wait(2s)
  expect text_of(tab, "#bill") == "This week costs $72: massages $72. You're $24 short."
  expect tab.is_focused("Train the week")

  tab.press("enter")
  expect tab.count(css(".day.now")) == 0
  wait(2s)
  expect text_of(tab, "#week") == "2" and text_of(tab, "#cash") == "$48"
}

type Pressing =
  | click
  | double_click
  | enter
  | space
  | held_enter
  | held_space
  | both_keys
  | impatient

fn press_train(tab: BrowserTab, how: Pressing) {
  match how {
    :click => tab.click(css(".go-bar button"))
    :double_click => tab.double_click(css(".go-bar button"))
    :enter | :space => tab.press(how.name)
    :held_enter => hold(tab, "enter", 5)
    :held_space => hold(tab, "space", 5)
    :both_keys => {
      tab.press("enter")
      hold(tab, "space", 3)
    }
    :impatient => for key in ["enter", "space", "enter", "enter"] {
      tab.press(key)
      wait(500ms)
    }
  }

  wait(4s)
}

test "however it's pressed, the button trains one week if the club can pay, and keeps the focus" {
  set_time_limit(2m)
  how = each(Pressing.all)
  var game = Game(1)
  game.set_plan(:ada, game.week, each([Session.solid; 6], [Session.massage; 6]))
  tab = open_game(game)
  tab.focus("Train the week")
  for _ in 0..3 {
    press_train(tab, how)
    _ = game.train()
    expect saved_game(tab) == game and tab.is_focused("Train the week")
  }
}

test "a focus that's moved while the week goes by stays where it was put" {
  tab = open_game(Game(1))
  tab.press_in("Train the week", "enter")
  tab.press("shift+tab")
  wait(2s)
  expect text_of(tab, "#week") == "2" and tab.is_focused("Recovers")
}

test "a review, and the season after it, begin with no focus" {
  tab = open_game(coaches.career(1, 11, nobody_goes))
  tab.focus("Train the week")
  hold(tab, "enter", 5)
  expect tab.count(css(":focus")) == 0
  tab.press_in("Start season 2", "enter")
  wait(1s)
  expect text_of(tab, "#week") == "1" and tab.count(css(":focus")) == 0
}

test "Enter that's held from Train, then compete doesn't call a weight at the meet" {
  var game = Game(1)
  game.set_going(:ada, game.week, true)
  tab = open_game(game)
  tab.set_frame_rate(5)
  tab.focus("Train, then compete")
  hold(tab, "enter", 20)

  expect game.train()
  lift_until(edit game, :ada)
  expect saved_game(tab) == game and tab.is_focused("Weight")
}

// Goes by Tab from the top of the page to the bottom bar, and by Shift+Tab back again.
fn tab_down_and_up(game: Game, width: Int, height: Int, desk: Str = "Training") {
  tab = open_game(game)
  tab.resize(width, height)
  tab.click(desk)
  tab.focus("How to play")
  tab_to(tab, css(".go-bar button"), "tab", width)
  tab_to(tab, css(".top-bar button"), "shift+tab", width)
}

fn six_lifters(week: Int) -> Game {
  game = coaches.career(10, week - 1, Coach { meets: big_meets, studies: true })
  expect game.club.lifters.size == 6
  game
}

test "the focus is never under the bottom bar in a new career" {
  set_time_limit(3m)
  (width, height) = each((800, 600), (390, 800), (320, 640))
  tab_down_and_up(Game(1), width, height)
}

test "the focus is never under the bottom bar beside a long list of lifters" {
  set_time_limit(3m)
  tab_down_and_up(six_lifters(35), 1366, 768)
}

// The side column sticks, and with a recruit at the door it's taller than these windows.
test "whatever the keyboard reaches is in sight, at any desk and in any window" {
  set_time_limit(3m)
  with_recruit = coaches.career(1, 6, Coach { meets: big_meets, invests: false })
  (game, desk, width, height) = each(
    (with_recruit, "Training", 1000, 500),
    (with_recruit, "Season", 1366, 768),
    (with_recruit, "Equipment", 1366, 768),
    (six_lifters(35), "Equipment", 320, 480),
    (six_lifters(36), "Results", 1366, 600),
  )
  tab_down_and_up(game, width, height, desk: desk)
}

test "a press that makes the bottom bar taller doesn't hide the control that was pressed" {
  tab = open_game(Game(1))
  tab.resize(320, 640)
  tab.press_in("Mei's log", "tab")
  (day, bar) = (tab.bounding_box(css(":focus")), tab.bounding_box(css(".go-bar")))
  tab.scroll_by(css(":focus"), 0.0, day.y + day.height + 2.0 - bar.y)
  expect_focus_in_sight(tab, 320)

  tab.press("enter")
  expect tab.bounding_box(css(".go-bar")).height > bar.height + 2.0
  expect tab.is_focused("Mei, Monday: Massage")
  expect_focus_in_sight(tab, 320)
}
