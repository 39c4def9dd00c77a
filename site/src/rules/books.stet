// The club's money. All of it but the first few dollars comes from results.
import json { Json }
import ./calendar { Meet, Week }
import ./people { Person }
import ./scoreboard { Place, Scoreboard }

pub const savings = 120

// How one of the club's lifters did at one meet. Someone with no total has no place.
pub data Placing is Json {
  week: Week,
  meet: Meet,
  person: Person,
  snatch: Int,
  jerk: Int,
  total: Int,
  place: Place?,
}

pub fn Placing.prize(self) -> Size { @meet.prize(@place else return 0) }

// The club's placings from a meet that's over, best first.
pub fn placings_from(board: Scoreboard, meet: Meet, week: Week) -> List<Placing> {
  ours = board.cards.filter(card => card.person.team == :ours)
  placings = ours.map(card => Placing {
    week,
    meet,
    person: card.person,
    snatch: card.snatch.best(),
    jerk: card.jerk.best(),
    total: card.total(),
    place: board.place_of(card.person),
  })

  placings.sorted_by(placing => placing.place else board.cards.size + 1)
}

pub type Books { pub readonly placings: List<Placing>, pub readonly spent: Int }
  // The club is never in debt.
  claim 0 <= @spent <= savings + @placings.sum(placing => placing.prize())

pub Books is Json

pub fn Books.new() -> Books { Books { placings: [], spent: 0 } }

pub fn Books.winnings(self) -> Int { @placings.sum(placing => placing.prize()) }

pub fn Books.cash(self) -> Int {
  claim result >= 0

  savings + @winnings() - @spent
}

// Returns false if there isn't enough.
pub fn Books.pay(edit self, amount: Int) -> Bool {
  require amount >= 0
  claim result == (amount <= old @cash())
  claim @cash() == old @cash() - (if result { amount } else { 0 })
  claim @placings == old @placings
  claim if not result { identical(self, old self) }

  if amount > @cash() { return false }
  @spent += amount
  true
}

pub fn Books.add(edit self, placings: [Placing]) {
  claim @cash() == old @cash() + placings.sum(placing => placing.prize())

  @placings.extend(placings)
}
