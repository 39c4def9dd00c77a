// How a lifter picks an attempt. All that it's given is the scoreboard and their own ability.
import ./body { Grams }
import ./card { Card, Kilos }
import ./people { Nerve }
import ./scoreboard { Scoreboard }

// In parts in a thousand of their ability: what they'd normally take, and the most that they'd risk
// to pass someone.
table appetite(nerve: Nerve, attempts_taken: Int) -> (Int, Int) {
  :steady | 0 => (950, 950)
  :steady | 1 => (980, 990)
  :steady | _ => (995, 1010)
  :bold   | 0 => (970, 970)
  :bold   | 1 => (990, 1005)
  :bold   | _ => (1005, 1020)
}

// The weight that would put this lifter's total just ahead of the other's, as things stand.
pub fn weight_to_pass(card: Card, other: Card) -> Int {
  banked = if card.lift() == :jerk { card.snatch.best() } else { 0 }
  other.total() + 1 - banked
}

// The weights that would each gain a place.
fn targets(board: Scoreboard, card: Card) -> List<Int> {
  claim every other in board.cards {
    other.person == card.person
      or other.total() < card.total()
      or result.has(weight_to_pass(card, other))
  }

  ahead = board.cards.filter(other => other.person != card.person and other.total() >= card.total())
  ahead.map(other => weight_to_pass(card, other))
}

// `ability` is for the lift that they're on.
pub fn choose(board: Scoreboard, card: Card, ability: Grams) -> Kilos {
  // It's always a legal call, and is never beyond all hope unless the rules leave nothing lighter.
  claim result >= card.least()
  claim result == card.least() or result * 1000 * 100 <= ability * 102

  // With a total in hand and one lift left, they go for every place that's within their ability.
  claim every other in board.cards {
    if card.attempts_taken() == 5
        and card.jerk.best() > 0
        and card.snatch.best() > 0
        and other.person != card.person
        and (other.total() + 1 - card.snatch.best()) * 1000 <= ability {
      card.snatch.best() + result > other.total()
    }
  }

  series = card.series(card.lift())
  taken = series.attempts.size

  // Someone who has only missed so far thinks of nothing but getting on the board.
  if taken > 0 and series.best() == 0 { return card.least() }

  (usual, most) = appetite(card.person.nerve, taken)
  least = card.least()
  habit = max(least, ability * usual / 1_000_000)
  reach = ability * most / 1_000_000
  within_reach = targets(board, card).filter(kilos => least <= kilos <= reach)
  prove if card.attempts_taken() == 5 { reach >= ability / 1000 and least > card.jerk.best() - 1 }
  prove every other in board.cards {
    spec weight = weight_to_pass(card, other)
    other.person == card.person
      or other.total() < card.total()
      or not least <= weight <= reach
      or within_reach.has(weight)
  }

  target = within_reach.max() else return habit

  // On the last lift of all, there's no reason to take more than the place needs.
  if card.attempts_taken() == 5 { target } else { max(habit, target) }
}
