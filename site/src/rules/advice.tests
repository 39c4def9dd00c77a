import ./sample_games { board_after }

test "the choices start at the least legal weight, even when that's beyond the warm-up" {
  expect choices(Card(:ada), 80_400) == Choices { lightest: 70, heaviest: 87 }
  expect choices(Card(:ada), 80_400).cautious(80_400) == 77

  overreached = board_after([:ada], [-87]).cards[0]
  expect choices(overreached, 80_400) == Choices { lightest: 87, heaviest: 92 }
  expect choices(overreached, 80_400).cautious(80_400) == 87
}

test "passing someone takes a kilogram more than they have" {
  board = board_after([:ada, :pip, :dot], [70, 74, 77])
  expect targets(board, Choices { lightest: 71, heaviest: 80 })
    == [Target { kilos: 75, place: 2 }, Target { kilos: 78, place: 1 }]
  expect place_with(board, 74) == 3 and place_with(board, 70) is none
}
