import ./books { Placing }
import ./calendar { Meet }

// A club in which Ada has won each of these meets.
pub fn club_that_won(meets: [Meet], seed: Seed = 1) -> Club {
  var club = Club(seed)
  club.books.add(meets.map(meet => {
    Placing { week: 0, meet, person: :ada, snatch: 80, jerk: 100, total: 180, place: 1 }
  }))

  club
}

test "the savings buy one thing, once" {
  var club = Club(1)
  expect club.offer(:sensor) == :short_by(60)
  expect club.buy(:laptop) and club.books.cash() == 30
  expect club.offer(:laptop) == :owned and not club.buy(:rack)
}

test "the garage has no space for a sauna" {
  var club = club_that_won([:nationals])
  expect club.offer(:sauna) == :needs(:arch) and not club.buy(:sauna)
  expect club.buy(:arch) and club.buy(:sauna)
}

test "winnings attract a recruit, even once they've been spent" {
  var club = club_that_won([:dockyard, :church_hall, :market])
  expect not club.sign(:tomas, 1)

  club = club_that_won([:regionals])
  expect club.buy(:bumpers) and club.buy(:sensor) and club.books.cash() == 20
  expect club.sign(:tomas, 1) and not club.sign(:tomas, 1)
  expect club.lifters.map(lifter => lifter.person) == [:ada, :bruno, :mei, :tomas]
}

test "a fifth lifter has to wait for a bigger gym" {
  var club = club_that_won([:nationals])
  expect club.sign(:tomas, 1) and not club.sign(:imani, 1)
  expect club.buy(:arch) and club.sign(:imani, 1)
}
