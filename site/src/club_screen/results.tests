import test_tabs { css }
import ../helpers { open_game }
import ../rules/game { Game }
import ../rules/sample_games { at_the_church_hall }

with test_tabs

test "there are no results at first" {
  tab = open_game(Game(1))
  tab.click("Results")
  expect tab.is_visible("There are no results yet. Enter someone for a meet.")
}

test "a result has the best lifts, the place and the prize" {
  var game = at_the_church_hall([:ada, :mei])
  var adas = [78, 80, 95, 96, 98, 120].reversed()
  while game.board()?.next_up() is some(card) {
    match card.person {
      :ada => game.call(adas.pop() else panic("she has six attempts"))
      :mei => game.call(150)
      else => game.let_lift()
    }
  }

  game.collect()
  tab = open_game(game)
  tab.click("Results")
  expect tab.texts(css(".results td")) == [
    "Season 1, week 1", "Church Hall Open", "Ada", "80 + 98 = 178", "2nd", "$50",
    "Season 1, week 1", "Church Hall Open", "Mei", "None", "Out", "$0",
  ]
}
