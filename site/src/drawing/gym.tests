import test_tabs { css, role, wait }
import ../helpers { open_game }
import ../rules/coaches { Coach, big_meets, career }
import ../rules/game { Game }

with test_tabs

test "the gym shows what the club has bought and won" {
  tab = open_game(Game(1))
  expect tab.is_visible(role(:img, "3 lifters in the garage"))
  expect tab.count(css(".gym .owned")) == 0 and tab.count(css(".gym .trophy")) == 0

  grown = career(10, 35, Coach { meets: big_meets, studies: true })
  later = open_game(grown)
  expect later.count(css(".gym .owned")) == grown.club.gym.owned.count(gear => gear.extra_room == 0)
  expect later.count(css(".gym .trophy")) == grown.club.books.placings.count(it => it.place == 1)
}

test "lifters put the bar down on a rest day" {
  var game = Game(1)
  game.set_plan(:mei, game.week, [:rest; 6])
  tab = open_game(game)
  expect tab.count(css(".gym .barbell")) == 3
  tab.click("Train the week")
  wait(100ms)
  expect tab.count(css(".gym .barbell")) == 2
}
