import ./sample_games { board_after }

test "the club is paid for its own places, and not for a rival's or for no total" {
  snatches = [-80, 70, 71, -80, 72, 73, -80, 74, 75]
  board = board_after([:mei, :ada, :pip], snatches + [90, 91, 92, 93, 94, 95])
  placings = placings_from(board, :dockyard, 2)
  expect placings.map(it => (it.person, it.total, it.place, it.prize()))
    == [(:ada, 168, some(2), 100), (:mei, 0, none, 0)]

  var books = Books()
  books.add(placings)
  expect books.cash() == 220 and books.winnings() == 100
}

test "the last dollar can be spent, and no more" {
  var books = Books()
  expect not books.pay(121)
  expect books.pay(120) and books.cash() == 0
}
