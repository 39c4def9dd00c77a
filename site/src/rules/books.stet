// The club's money. All of it but the first few dollars comes from results.
import json { Json }
import ./calendar { Meet, Week }
import ./card { Card }
import ./people { Person }
import ./scoreboard { Place, Scoreboard, beats }

pub const savings = 120

// How one of the club's lifters did at one meet. Someone with no total has no place.
pub data Placing is Json {
  week: Week,
  meet: Meet,
  person: Person,
  snatch: Int,
  jerk: Int,
  total: Int,
  place: Place?,
}

pub fn Placing.prize(self) -> Size { @meet.prize(@place else return 0) }

// What a meet owes the club. Each of its lifters who made a total gets the first prize if nobody
// beat them, the second if one did, and so on for as long as there are prizes.
pub spec fn owed(board: Scoreboard, meet: Meet) -> Int {
  board.cards.filter(card => card.person.team == :ours).sum(card => prize_for(card, board, meet))
}

spec fn prize_for(card: Card, board: Scoreboard, meet: Meet) -> Int {
  beaten_by = board.cards.count(other => beats(other, card))
  if card.total() > 0 and beaten_by < 5 { meet.prizes[beaten_by] } else { 0 }
}

// The club's placings from a meet that's over, best first.
pub fn placings_from(board: Scoreboard, meet: Meet, week: Week) -> List<Placing> {
  claim is_permutation(
    result.map(it => it.person),
    board.field().filter(person => person.team == :ours),
  )
  claim every placing in result {
    placing.week == week
      and placing.meet == meet
      and placing.place == board.place_of(placing.person)
      and any card in board.cards {
        card.person == placing.person
          and (placing.snatch, placing.jerk, placing.total)
            == (card.snatch.best(), card.jerk.best(), card.total())
      }
  }

  claim if board.is_sound() { prizes_in(result) == owed(board, meet) }

  ours = board.cards.filter(card => card.person.team == :ours)
  placings = ours.map(card => Placing {
    week,
    meet,
    person: card.person,
    snatch: card.snatch.best(),
    jerk: card.jerk.best(),
    total: card.total(),
    place: board.place_of(card.person),
  })

  prove placings.map(it => it.person) == ours.map(card => card.person)
  prove ours.map(card => card.person) == board.field().filter(person => person.team == :ours)
  prove every i, card in ours {
    not board.is_sound() or placings[i].prize() == prize_for(card, board, meet)
  }

  prove if board.is_sound() {
    placings.map(placing => Int(placing.prize())) == ours.map(card => prize_for(card, board, meet))
  }

  prove if board.is_sound() {
    placings.sum(placing => placing.prize()) == owed(board, meet)
  }

  spec unsorted = placings
  best_first = placings.sorted_by(placing => placing.place else board.cards.size + 1)
  proof permutation_map(best_first, unsorted, it => it.person)
  best_first
}

pub type Books { pub readonly placings: List<Placing>, pub readonly spent: Int }
  // The club is never in debt.
  claim 0 <= @spent <= savings + @placings.sum(placing => placing.prize())

pub Books is Json

pub fn Books.new() -> Books {
  claim result.cash() == 120

  Books { placings: [], spent: 0 }
}

pub fn Books.winnings(self) -> Int { @placings.sum(placing => placing.prize()) }

pub spec fn Books.balance(self) -> Int { savings + prizes_in(@placings) - @spent }

pub spec fn prizes_in(placings: [Placing]) -> Int { placings.sum(placing => placing.prize()) }

pub fn Books.cash(self) -> Int {
  claim result >= 0
  claim result == @balance()

  savings + @winnings() - @spent
}

// Returns false if there isn't enough.
pub fn Books.pay(edit self, amount: Int) -> Bool {
  require amount >= 0
  claim result == (amount <= old @cash())
  claim @cash() == old @cash() - (if result { amount } else { 0 })
  claim @placings == old @placings
  claim if not result { identical(self, old self) }

  if amount > @cash() { return false }
  @spent += amount
  true
}

pub fn Books.add(edit self, placings: [Placing]) {
  claim @cash() == old @cash() + placings.sum(placing => placing.prize())
  claim @balance() == old @balance() + prizes_in(placings)
  claim @placings == old @placings + placings

  @placings.extend(placings)
}
