fn with_nationals_booked() -> Game {
  var game = Game(1)
  game.set_plan(:bruno, 11, [:solid, :light, :light, :rest, :massage, :massage])
  game.set_going(:bruno, 11, true)
  game
}

test "each week takes its bill from what the one before left, and a meet replaces Saturday's massage" {
  var game = with_nationals_booked()
  game.set_plan(:mei, 4, [:massage; 6])
  expect budget(game).map(it => it.bill) == [0, 0, 0, 0, 72, 0, 0, 0, 0, 0, 0, 70]
  expect budget(game).map(it => it.left) == [120, 120, 120, 120, 48, 48, 48, 48, 48, 48, 48, -22]
  expect first_shortfall(budget(game)) == Shortfall { week: 11, amount: 22 }
  expect first_shortfall(budget(game), spending: 90) == Shortfall { week: 4, amount: 42 }
}

test "a week that takes the last dollar is paid for" {
  balances = budget(with_nationals_booked())
  expect first_shortfall(balances, spending: 50) is none
  expect first_shortfall(balances, spending: 51) == Shortfall { week: 11, amount: 1 }
}

test "massages in the usual plan are paid for every week" {
  var game = Game(1)
  game.set_plan(:ada, game.week, [:massage, :massage, :rest, :rest, :rest, :rest])
  expect first_shortfall(budget(game)) == Shortfall { week: 5, amount: 24 }
}
