part of scoreboard

// In the ranking, everyone above a lifter beats them, and nobody below does.
proof fn position_counts_those_ahead(board: Scoreboard, ranking: [Card], at: Int) {
  require is_permutation(ranking, board.cards.filter(card => card.total() > 0))
  require every j in 0..ranking.size {
    every i in 0..j { not beats(ranking[j], ranking[i]) }
  }

  require 0 <= at < ranking.size
  claim if board.is_sound() { board.cards.count(other => beats(other, ranking[at])) == at }

  if board.is_sound() {
    spec placed = board.cards.filter(card => card.total() > 0)
    prove every card in ranking { card.total() > 0 }
    prove every j in 0..placed.size {
      every i in 0..j { placed[i].reached_at() != placed[j].reached_at() }
    }

    prove every j in 0..ranking.size {
      every i in 0..j { ranking[i].reached_at() != ranking[j].reached_at() }
    }

    prove every card in ranking[..at] { beats(card, ranking[at]) }
    prove every card in ranking[at..] { not beats(card, ranking[at]) }
    count_range(ranking[at..], other => beats(other, ranking[at]))
    prove ranking[..at].count(other => beats(other, ranking[at])) == at
    prove ranking == ranking[..at] + ranking[at..]
    count_join(ranking[..at], ranking[at..], other => beats(other, ranking[at]))
    prove ranking.count(other => beats(other, ranking[at])) == at
    prove placed.count(other => beats(other, ranking[at])) == at
  }
}
