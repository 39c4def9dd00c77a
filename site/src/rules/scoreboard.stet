// All that the hall can see of a meet. It holds nobody's ability, and no luck that's still to come.
import json { Json }
import ./card { Attempt, Card, Kilos, Outcome }
import ./people { Person }

pub type Scoreboard { pub readonly cards: List<Card> }

pub Scoreboard is Json

// The first round goes in this order.
pub fn Scoreboard.new(field: [Person]) -> Scoreboard {
  Scoreboard { cards: field.map(person => Card(person)) }
}

// Where the next lifter's card is, or none once the meet is over. In each round, whoever is
// furthest behind goes first, so the leader has the last word.
fn Scoreboard.next_position(self) -> Size? {
  claim match result {
    some(at) => at < @cards.size and not @cards[at].is_done()
    none => every card in @cards { card.is_done() }
  }

  var next: Size? = none
  for at, card in @cards {
    if card.is_done() { continue }
    if next is some(other) and not lifts_before(card, @cards[other]) { continue }
    next = at
  }

  next
}

fn lifts_before(card: Card, other: Card) -> Bool {
  (card.attempts_taken(), card.total()) < (other.attempts_taken(), other.total())
}

pub fn Scoreboard.next_up(self) -> Card? { @cards[try @next_position()] }

pub fn Scoreboard.is_over(self) -> Bool { @next_position() is none }

pub fn Scoreboard.turn(self) -> Size { @cards.sum(card => card.attempts_taken()) }

pub fn Scoreboard.attempt_on(self, turn: Int) -> Attempt? {
  attempts = @cards.flat_map(card => card.snatch.attempts + card.jerk.attempts)
  attempts.first_where(attempt => attempt.turn == turn)
}

// Writes down the next lifter's attempt. Returns false if the meet is over or the weight is too
// low.
pub fn Scoreboard.record(edit self, kilos: Kilos, outcome: Outcome) -> Bool {
  claim result == (old @next_up() is some(card) and kilos >= card.least())
  claim if not result { identical(self, old self) }

  // Nobody else's card is touched.
  claim @cards.size == old @cards.size
  claim every i in 0..@cards.size { old @next_position() == i or @cards[i] == (old @cards)[i] }

  at = @next_position() else return false
  if kilos < @cards[at].least() { return false }
  attempt = Attempt { kilos, outcome, turn: @turn() }
  @cards[at].add(attempt)
  true
}

// Everyone who has a total so far, from first place down. A tie goes to whoever got there first.
pub fn Scoreboard.ranking(self) -> List<Card> {
  claim is_permutation(result, @cards.filter(card => card.total() > 0))
  claim every i in 1..result.size { result[i - 1].total() >= result[i].total() }
  claim every i in 1..result.size {
    result[i - 1].total() > result[i].total()
      or result[i - 1].reached_at() <= result[i].reached_at()
  }

  var placed = @cards.filter(card => card.total() > 0)
  placed.sort_by(card => (-card.total(), card.reached_at()))
  placed
}

pub type Place = Int where 1 <= it

// Someone who has no total has no place.
pub fn Scoreboard.place_of(self, person: Person) -> Place? {
  1 + (try @ranking().find_where(card => card.person == person))
}
