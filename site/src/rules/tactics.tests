import ./sample_games { board_after }

fn next_call(board: Scoreboard, ability: Grams) -> Kilos {
  choose(board, board.next_up() else panic("the meet is over"), ability)
}

test "a bold lifter opens higher than a steady one" {
  expect next_call(Scoreboard([:dot]), 100_000) == 95
  expect next_call(Scoreboard([:pip]), 100_000) == 97
}

test "someone who has only missed tries the same weight again" {
  expect next_call(board_after([:pip], [-90, -90]), 100_000) == 90
}

// Dot has 80 and 96 with one lift left, and Ada leads with 80 and this.
fn last_round(adas_jerk: Int) -> Scoreboard {
  board_after([:dot, :ada], [70, 71, 75, 76, 80, 80, 90, 91, 96, adas_jerk])
}

test "with the same ability, the last call follows the scoreboard" {
  expect next_call(last_round(97), 100_000) == 98
  expect next_call(last_round(100), 100_000) == 101
}

test "a lead that's out of reach is left alone" { expect next_call(last_round(101), 100_000) == 99 }

test "with the same scoreboard, the call follows their ability" {
  expect next_call(last_round(101), 102_000) == 102
}

test "the weight to pass someone allows for a better snatch" {
  board = board_after([:dot, :ada], [70, 71, 75, 76, 80, 84, 90, 91])
  expect weight_to_pass(board.cards[0], board.cards[1]) == 96
}
