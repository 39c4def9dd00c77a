import ./books { Placing }
import ./calendar { Meet }

// A club in which Ada has won each of these meets.
fn club_that_won(meets: [Meet], seed: Seed = 1) -> Club {
  var club = Club(seed)
  club.books.add(meets.map(meet => {
    Placing { week: 0, meet, person: :ada, snatch: 80, jerk: 100, total: 180, place: 1 }
  }))

  club
}

test "the savings buy one thing, once" {
  var club = Club(1)
  expect club.offer(:sensor) == :short_by(60)
  expect club.buy(:laptop) and club.books.cash() == 30
  expect club.offer(:laptop) == :owned and not club.buy(:rack)
}

test "the garage has no space for a sauna" {
  var club = club_that_won([:nationals])
  expect club.offer(:sauna) == :needs(:arch) and not club.buy(:sauna)
  expect club.buy(:arch) and club.buy(:sauna)
}

test "winnings attract a recruit, even once they've been spent" {
  var club = club_that_won([:dockyard, :church_hall, :market])
  expect not club.sign(:tomas, 1)

  club = club_that_won([:regionals])
  expect club.buy(:bumpers) and club.buy(:sensor) and club.books.cash() == 20
  expect club.sign(:tomas, 1) and not club.sign(:tomas, 1)
  expect club.lifters.map(lifter => lifter.person) == [:ada, :bruno, :mei, :tomas]
}

test "a fifth lifter has to wait for a bigger gym" {
  var club = club_that_won([:nationals])
  expect club.sign(:tomas, 1) and not club.sign(:imani, 1)
  expect club.buy(:arch) and club.sign(:imani, 1)
}

test "only the largest things have to wait for the arch" {
  club = club_that_won([:nationals])
  expect Gear.all.filter(gear => club.offer(gear) == :needs(:arch)) == [:blocks, :sauna, :hall]
}

// Whom a club with all the room that it needs can sign, once it has won these meets.
fn signings_after(meets: [Meet]) -> List<Person> {
  var club = club_that_won(meets)
  club.gym.owned = [:arch, :hall]
  for person in Person.all { _ = club.sign(person, 1) }
  club.lifters[3..].map(lifter => lifter.person)
}

test "the recruits come at $400, $1,800 and $4,500, and not $10 sooner" {
  expect signings_after([:brewery, :gala, :church_hall]) == []
  expect signings_after([:brewery, :brewery]) == [:tomas]
  expect signings_after([:casino, :regionals, :regionals, :church_hall]) == [:tomas]
  expect signings_after([:casino, :regionals, :regionals, :gala]) == [:tomas, :imani]
  expect signings_after([:nationals, :nationals, :brewery, :brewery, :church_hall])
    == [:tomas, :imani]
  expect signings_after([:nationals, :nationals, :regionals]) == [:tomas, :imani, :sigrid]
}
