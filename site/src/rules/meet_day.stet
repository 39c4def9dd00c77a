// Saturday's meet, from the first attempt to the prize money.
part of game

pub fn Game.board(self) -> Scoreboard? {
  if @phase is :competing(board) { board } else { none }
}

// The total that someone could really lift today.
fn Game.ability(self, person: Person) -> Grams {
  // For one of ours, it comes from their own rates and log, and never from a reading or a guess.
  claim every lifter in @club.lifters {
    if @club.is_sound(@seed) and lifter.person == person {
      result == total_with(person, body_after(lifter.rates, lifter.log))
    }
  }

  claim if @club.is_sound(@seed) and person.team != :ours {
    result == rivals.ability(person, @week)
  }

  @club.lifter(person)?.ability() else rivals.ability(person, @week)
}

// What someone believes that they can total today. Our own lifters go by their last reading.
pub fn Game.warm_up(self, person: Person) -> Grams {
  @club.lifter(person)?.reading() else rivals.ability(person, @week)
}

// The weight that this lifter would pick, left to themselves.
pub fn Game.own_choice(self, board: Scoreboard, card: Card) -> Kilos {
  claim result >= card.least()

  // A rival goes by the scoreboard and their own ability.
  claim if @club.is_sound(@seed) and card.person.team != :ours {
    result == tactics.choose(
      board,
      card,
      share(rivals.ability(card.person, @week), card.person, card.lift()),
    )
  }

  tactics.choose(board, card, share(@warm_up(card.person), card.person, card.lift()))
}

// Given the same scoreboard in the same week, a rival makes the same call. It doesn't depend on the
// seed, and so on luck to come, or on anything in the club's logs.
pub proof fn rivals_cannot_peek(one: Game, other: Game, board: Scoreboard, card: Card) {
  require one.week == other.week
  require one.club.lifter(card.person) is none and other.club.lifter(card.person) is none
  claim one.own_choice(board, card) == other.own_choice(board, card)
}

// The next lifter takes the coach's weight. The coach has no say over a rival's.
pub fn Game.call(edit self, kilos: Kilos) {
  claim match old @board()?.next_up() {
    some(card) if card.person.team == :ours and kilos >= card.least() =>
      has_lifted(old self, self, kilos)
    else => identical(self, old self)
  }

  if @board()?.next_up() is some(card) and card.person.team == :ours { @attempt(kilos) }
}

// The next lifter, whoever that is, picks a weight and takes it.
pub fn Game.let_lift(edit self) {
  claim if old @board() is some(board) and board.next_up() is some(card) {
    has_lifted(old self, self, (old self).own_choice(board, card))
  } else {
    identical(self, old self)
  }

  board = @board() else return
  @attempt(@own_choice(board, board.next_up() else return))
}

pub fn Game.let_finish(edit self) {
  claim terminates
  claim if old @board() is none {
    identical(self, old self)
  } else {
    @board()?.is_over() else false
  }

  while @board()?.next_up() is not none {
    decreases @board()?.attempts_left() else 0

    @let_lift()
  }
}

// Whether the next lifter has taken this weight, and nothing else has changed. It's judged by what
// they can really lift, with luck that's fixed by the seed, the lifter, the week and which attempt
// it is.
spec fn has_lifted(before: Game, after: Game, kilos: Kilos) -> Bool {
  (:competing(was), :competing(now)) = (before.phase, after.phase) else return false
  card = was.next_up() else return false
  if not identical(after, Game { ..before, phase: after.phase }) { return false }
  ability = share(before.ability(card.person), card.person, card.lift())
  fortune = luck(before.seed, card.person, 1000 + before.week * 6 + card.attempts_taken())
  is_recorded(was, now, kilos, judge(kilos, ability, fortune))
}

fn Game.attempt(edit self, kilos: Kilos) {
  // Whichever move gets here, a rival only ever takes their own choice of weight.
  proved require if @board() is some(board) and board.next_up() is some(card) {
    card.person.team == :ours or kilos == @own_choice(board, card)
  }

  claim match old @board()?.next_up() {
    some(card) if kilos >= card.least() => has_lifted(old self, self, kilos)
    else => identical(self, old self)
  }

  claim if (old self).phase is :competing(was) and @phase is :competing(now) {
    now == was or now.attempts_left() < was.attempts_left()
  }

  card = @board()?.next_up() else return

  // The first thousand occasions for luck are left for the logs' readings.
  occasion = 1000 + @week * 6 + card.attempts_taken()
  ability = share(@ability(card.person), card.person, card.lift())
  outcome = judge(kilos, ability, luck(@seed, card.person, occasion))
  if edit @phase is :competing(board) { _ = board.record(kilos, outcome) }
}

// Takes the prize money from a meet that's over, and goes home.
pub fn Game.collect(edit self) {
  // A meet can't be paid early, or twice.
  claim if not (old @board()?.is_over() else false) { identical(self, old self) }
  claim if @club.books != old @club.books { @board() is none }

  // One that's over is always paid, in full, and its results are kept.
  claim if (old self).is_sound() and old @board() is some(board) and board.is_over() {
    old @trip is some(trip)
      and @board() is none
      and @club.books.balance() == old @club.books.balance() + owed(board, trip.meet)
      and @club.books.placings
        == old @club.books.placings + placings_from(board, trip.meet, old @week)
  }

  // Saturday goes in the log as a meet for those who were entered, and as their session for the
  // rest.
  claim if old @board() is some(board) and board.is_over() and old @trip is not none {
    logs_days(old self, self, 5, 7) and has_ended_week(old self, self)
  }

  (some(board), some(trip)) = (@board(), @trip) else return
  if not board.is_over() { return }
  @club.books.add(placings_from(board, trip.meet, @week))
  @finish_week()
}
