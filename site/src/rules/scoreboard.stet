// All that the hall can see of a meet. It holds nobody's ability, and no luck that's still to come.
import json { Json }
import ./card { Attempt, Card, Kilos, Outcome, gains }
import ./people { Person }

part proofs/scoreboard

pub type Scoreboard { pub readonly cards: List<Card> }
  claim every method {
    if (old self).is_sound() { @is_sound() }
  }

pub Scoreboard is Json

// Nobody has two cards, and no two totals were reached on the same turn, so there are no dead
// heats.
pub spec fn Scoreboard.is_sound(self) -> Bool {
  every j, card in @cards {
    (card.reached_at() < @attempts_so_far() or not card.has_made_a_lift())
      and every i in 0..j { are_apart(@cards[i], card) }
  }
}

spec fn are_apart(one: Card, other: Card) -> Bool {
  one.person != other.person
    and (one.reached_at() != other.reached_at()
      or not one.has_made_a_lift()
      or not other.has_made_a_lift())
}

// The first round goes in this order.
pub fn Scoreboard.new(field: [Person]) -> Scoreboard {
  claim result.field() == field
  claim every card in result.cards { card.attempts_taken() == 0 }
  claim if field.all_distinct(person => person) { result.is_sound() }

  Scoreboard { cards: field.map(person => Card(person)) }
}

pub spec fn Scoreboard.field(self) -> [Person] { @cards.map(card => card.person) }

// Where the next lifter's card is, or none once the meet is over. In each round, whoever is
// furthest behind goes first, so the leader has the last word.
fn Scoreboard.next_position(self) -> Size? {
  claim match result {
    some(at) => at < @cards.size and not @cards[at].is_done()
    none => every card in @cards { card.is_done() }
  }

  // Nobody who's still in has taken fewer attempts, or as many for a lower total. Those who are
  // level go in the order of the first round.
  claim if result is some(at) {
    every i, other in @cards {
      other.is_done()
        or (@cards[at].attempts_taken(), @cards[at].total(), at)
          <= (other.attempts_taken(), other.total(), i)
    }
  }

  var next: Size? = none
  for at, card in @cards {
    if card.is_done() { continue }
    if next is some(other) and not lifts_before(card, @cards[other]) { continue }
    next = at
  }

  next
}

fn lifts_before(card: Card, other: Card) -> Bool {
  (card.attempts_taken(), card.total()) < (other.attempts_taken(), other.total())
}

pub fn Scoreboard.next_up(self) -> Card? { @cards[try @next_position()] }

pub fn Scoreboard.is_over(self) -> Bool { @next_position() is none }

pub spec fn Scoreboard.attempts_so_far(self) -> Int {
  @cards.sum(card => card.snatch.attempts.size + card.jerk.attempts.size)
}

pub spec fn Scoreboard.attempts_left(self) -> Int {
  claim result >= 0

  @cards.sum(card => 6 - card.snatch.attempts.size - card.jerk.attempts.size)
}

pub fn Scoreboard.turn(self) -> Size {
  claim result == @attempts_so_far()

  @cards.sum(card => card.attempts_taken())
}

pub fn Scoreboard.attempt_on(self, turn: Int) -> Attempt? {
  attempts = @cards.flat_map(card => card.snatch.attempts + card.jerk.attempts)
  attempts.first_where(attempt => attempt.turn == turn)
}

// Whether the next lifter's card has gained this weight and outcome, on this turn, and every other
// card is as it was.
pub spec fn is_recorded(
  before: Scoreboard,
  after: Scoreboard,
  kilos: Kilos,
  outcome: Outcome,
) -> Bool {
  at = before.next_position() else return false
  after.cards.size == before.cards.size
    and gains(before.cards[at], after.cards[at], Attempt { kilos, outcome, turn: before.turn() })
    and every i in 0..before.cards.size { i == at or after.cards[i] == before.cards[i] }
}

// Writes down the next lifter's attempt. Returns false if the meet is over or the weight is too
// low.
pub fn Scoreboard.record(edit self, kilos: Kilos, outcome: Outcome) -> Bool {
  claim result == (old @next_up() is some(card) and kilos >= card.least())
  claim if not result { identical(self, old self) }

  claim if result { is_recorded(old self, self, kilos, outcome) }
  claim if result { @attempts_so_far() == old @attempts_so_far() + 1 }
  claim if result { @attempts_left() == old @attempts_left() - 1 }
  claim @field() == old @field()

  at = @next_position() else return false
  if kilos < @cards[at].least() { return false }
  attempt = Attempt { kilos, outcome, turn: @turn() }
  @cards[at].add(attempt)
  true
}

// Everyone who has a total so far, from first place down. A tie goes to whoever got there first.
pub fn Scoreboard.ranking(self) -> List<Card> {
  claim is_permutation(result, @cards.filter(card => card.total() > 0))
  claim every i in 1..result.size { result[i - 1].total() >= result[i].total() }
  claim every i in 1..result.size {
    result[i - 1].total() > result[i].total()
      or result[i - 1].reached_at() <= result[i].reached_at()
  }

  var placed = @cards.filter(card => card.total() > 0)
  placed.sort_by(card => (-card.total(), card.reached_at()))
  placed
}

pub type Place = Int where 1 <= it

// A bigger total wins, and of two that are the same, the one that was reached first.
pub spec fn beats(card: Card, other: Card) -> Bool {
  card.total() > other.total()
    or (card.total() == other.total() and card.reached_at() < other.reached_at())
}

// Someone who has no total has no place.
pub fn Scoreboard.place_of(self, person: Person) -> Place? {
  claim (result is none) == @cards.all(card => card.person != person or card.total() == 0)

  // Their place is one more than the number who beat them.
  claim every card in @cards {
    if @is_sound() and card.person == person and result is some(place) {
      place == 1 + @cards.count(other => beats(other, card))
    }
  }

  ranking = @ranking()
  at = try ranking.find_where(card => card.person == person)

  // Nobody has two cards, so the one that was found is theirs.
  prove every card in @cards {
    not @is_sound() or card.person != person or card == ranking[at]
  }

  proof position_counts_those_ahead(self, ranking, at)
  1 + at
}

// No two lifters share a place, so no prize is paid twice. A bigger total always has the better
// one.
pub proof fn no_place_is_shared(board: Scoreboard, one: Card, other: Card) {
  require board.is_sound() and board.cards.has(one) and board.cards.has(other) and one != other
  claim if board.place_of(one.person) is some(place)
      and board.place_of(other.person) is some(others) {
    place != others and (place < others or one.total() <= other.total())
  }
}
