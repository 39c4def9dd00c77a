import ./calendar { Meet }
import ./scoreboard { Place }

fn placing(week: Int, meet: Meet, person: Person, total: Int, place: Place?) -> Placing {
  Placing { week, meet, person, snatch: 90, jerk: 110, total, place }
}

const placings = [
  placing(0, :church_hall, :ada, 180, 1),
  placing(0, :church_hall, :mei, 0, none),
  placing(11, :nationals, :ada, 230, 2),
  placing(23, :nationals, :bruno, 240, 2),
  placing(35, :nationals, :ada, 225, 7),
]

test "a career is remembered by its best Nationals, and the later of two as good" {
  expect review(placings) == Review { won: 2090, meets: 4, wins: 1, at_nationals: placings[3] }
  expect review(in_season(placings, 1)).at_nationals == placings[2]
}

test "a best total is the highest, and not the latest" {
  expect best_total(placings, :ada) == 230 and best_total(placings, :mei) is none
}
