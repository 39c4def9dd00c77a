import ./sample_games { board_after }

fn totals(board: Scoreboard) -> List<(Person, Int)> {
  board.ranking().map(card => (card.person, card.total()))
}

test "only the best good attempt at each lift counts" {
  board = board_after([:ada], [70, 74, -78, -90, 90, -95])
  expect board.is_over()
  expect totals(board) == [(:ada, 164)]
}

test "a miss may be tried again, but a good lift has to be bettered" {
  var board = board_after([:ada], [-70])
  expect not board.record(69, :easy)
  expect board.record(70, :easy)
  expect not board.record(70, :easy)
  expect board.record(71, :easy)
}

test "there's no seventh attempt" {
  var board = board_after([:ada], [70, 71, 72, 90, 91, 92])
  expect not board.record(93, :easy)
}

test "in each round, whoever is behind lifts first" {
  expect board_after([:ada, :pip, :dot], [70]).next_up()?.person == :pip
  expect board_after([:ada, :pip, :dot], [70, 72, 68]).next_up()?.person == :dot
  expect board_after([:ada, :pip, :dot], [70, 72, 68, 80]).next_up()?.person == :ada
}

test "three missed snatches end a lifter's meet, with no place" {
  board = board_after([:ada, :pip], [-90, 60, -90, 61, -90, 62, 80, 81, 82])
  expect board.is_over()
  expect totals(board) == [(:pip, 144)]
  expect board.place_of(:ada) is none
}

test "three missed jerks wipe out the best snatch in the hall" {
  board = board_after([:pip, :ada], [20, 99, 21, 100, 22, 101, 23, -120, 24, -120, 25, -120])
  expect totals(board) == [(:pip, 47)]
}

test "a tie goes to whoever reached the total first" {
  // Ada reaches 165 with her last lift, and Pip had it a round earlier.
  board = board_after([:ada, :pip], [70, 71, 72, 73, 74, 75, 85, 86, 87, 90, 91, -95])
  expect totals(board) == [(:pip, 165), (:ada, 165)]
  expect board.place_of(:ada) == 2
}

test "an empty field is over at once" {
  expect Scoreboard([]).is_over() and Scoreboard([]).ranking().is_empty()
}
