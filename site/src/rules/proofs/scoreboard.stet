part of scoreboard

// In the ranking, everyone above a lifter beats them, and nobody below does.
proof fn position_counts_those_ahead(board: Scoreboard, ranking: [Card], at: Int) {
  require is_permutation(ranking, board.cards.filter(card => card.total() > 0))
  require every j in 0..ranking.size {
    every i in 0..j { not beats(ranking[j], ranking[i]) }
  }

  require 0 <= at < ranking.size
  claim if board.is_sound() { board.cards.count(other => beats(other, ranking[at])) == at }

  if board.is_sound() {
    spec placed = board.cards.filter(card => card.total() > 0)
    prove every card in ranking { card.total() > 0 }
    prove every j in 0..placed.size {
      every i in 0..j { placed[i].reached_at() != placed[j].reached_at() }
    }

    prove every j in 0..ranking.size {
      every i in 0..j { ranking[i].reached_at() != ranking[j].reached_at() }
    }

    prove every card in ranking[..at] { beats(card, ranking[at]) }
    prove every card in ranking[at..] { not beats(card, ranking[at]) }
    count_range(ranking[at..], other => beats(other, ranking[at]))
    prove ranking[..at].count(other => beats(other, ranking[at])) == at
    prove ranking == ranking[..at] + ranking[at..]
    count_join(ranking[..at], ranking[at..], other => beats(other, ranking[at]))
    prove ranking.count(other => beats(other, ranking[at])) == at
    prove placed.count(other => beats(other, ranking[at])) == at
  }
}

// An attempt either leaves the turn on which a total was reached, or makes it the newest of all.
proof fn a_new_turn_keeps_it_sound(before: Scoreboard, after: Scoreboard, at: Int) {
  require 0 <= at < before.cards.size == after.cards.size
    and after.attempts_so_far() == before.attempts_so_far() + 1
  require every i in 0..before.cards.size { i == at or after.cards[i] == before.cards[i] }

  spec (was, now) = (before.cards[at], after.cards[at])

  require now.person == was.person
  require was.reached_at() > before.attempts_so_far()
    or now.reached_at() == before.attempts_so_far()
    or (now.reached_at() == was.reached_at() and now.has_made_a_lift() == was.has_made_a_lift())

  claim if before.is_sound() { after.is_sound() }
}
