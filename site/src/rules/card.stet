// One lifter's line on the scoreboard: three attempts at each of the two lifts.
import json { Json }
import ./people { Person }

pub table Lift | title: Str {
  snatch       | "Snatch"
  jerk         | "Clean and jerk"
}

pub const empty_bar = 20

// The bar is only ever loaded to a whole number of kilograms.
pub type Kilos = Int where empty_bar <= it

// How an attempt looked to the hall.
pub table Outcome | is_good: Bool | remark: Str {
  easy            | true          | "It flew up. There's more there."
  firm            | true          | "Firm, with a little in hand."
  grind           | true          | "A grind. That was near the limit."
  near_miss       | false         | "So close. Another try might go."
  clear_miss      | false         | "Too heavy today."
}

pub Outcome is Json

// The turn counts every attempt in the meet, and settles ties.
pub data Attempt is Json { kilos: Kilos, outcome: Outcome, turn: Size }

pub const attempts_per_lift = 3

pub type Series { pub readonly attempts: List<Attempt> }
  claim @attempts.size <= attempts_per_lift
  // The weight never goes down, and after a good lift it has to go up.
  claim every i in 1..@attempts.size {
    @attempts[i].kilos >= @attempts[i - 1].kilos
      and (@attempts[i].kilos > @attempts[i - 1].kilos or not @attempts[i - 1].outcome.is_good)
  }

pub Series is Json

fn Series.new() -> Series { Series { attempts: [] } }

fn Series.is_over(self) -> Bool { @attempts.size == attempts_per_lift }

fn Series.least(self) -> Kilos {
  last = @attempts.last() else return empty_bar
  if last.outcome.is_good { last.kilos + 1 } else { last.kilos }
}

fn Series.add(edit self, attempt: Attempt) {
  require not @is_over() and attempt.kilos >= @least()
  claim @attempts == old @attempts + [attempt]

  @attempts.push(attempt)
}

// The one attempt that counts. Since weights only rise, it's the last good one.
pub fn Series.counted(self) -> Attempt? { @attempts.last_where(it => it.outcome.is_good) }

// The weight that counts, or 0 before there's been a good lift.
pub fn Series.best(self) -> Int {
  claim every it in @attempts {
    if it.outcome.is_good { it.kilos <= result }
  }

  claim result == 0 or (any it in @attempts { it.outcome.is_good and it.kilos == result })

  @counted()?.kilos else 0
}

fn Series.has_bombed(self) -> Bool { @is_over() and @best() == 0 }

pub type Card {
  pub readonly person: Person,
  pub readonly snatch: Series,
  pub readonly jerk: Series,
}
  claim @jerk.attempts.is_empty() or @snatch.is_over()

pub Card is Json

pub fn Card.new(person: Person) -> Card { Card { person, snatch: Series(), jerk: Series() } }

pub fn Card.series(self, lift: Lift) -> Series {
  match lift {
    :snatch => @snatch
    :jerk => @jerk
  }
}

// Three misses at either lift leave a lifter with no total.
pub fn Card.is_out(self) -> Bool { @snatch.has_bombed() or @jerk.has_bombed() }

pub fn Card.is_done(self) -> Bool {
  // Everyone gets all six attempts, unless they miss all three snatches.
  claim result
    == (@jerk.attempts.size == 3
      or (@snatch.attempts.size == 3 and @snatch.attempts.all(it => not it.outcome.is_good)))

  @is_out() or @jerk.is_over()
}

// The lift that they're on.
pub fn Card.lift(self) -> Lift {
  claim (result == :snatch) == (@snatch.attempts.size < 3)

  if @snatch.is_over() { :jerk } else { :snatch }
}

// The lightest weight that they may call next.
pub fn Card.least(self) -> Kilos {
  // Each lift starts from the empty bar. A miss may be tried again, and a good lift has to be
  // bettered by a kilogram.
  spec so_far = if @snatch.attempts.size < 3 { @snatch.attempts } else { @jerk.attempts }
  claim match so_far.last() {
    none => result == 20
    some(last) => result == last.kilos + (if last.outcome.is_good { 1 } else { 0 })
  }

  @series(@lift()).least()
}

// Whether a card has gained this attempt, at the lift that it was on, and nothing else.
pub spec fn gains(before: Card, after: Card, attempt: Attempt) -> Bool {
  after.person == before.person
    and if before.snatch.attempts.size < 3 {
      after.snatch.attempts == before.snatch.attempts + [attempt] and after.jerk == before.jerk
    } else {
      after.jerk.attempts == before.jerk.attempts + [attempt] and after.snatch == before.snatch
    }
}

pub fn Card.add(edit self, attempt: Attempt) {
  proved require not @is_done() and attempt.kilos >= @least()
  claim gains(old self, self, attempt)

  // A miss doesn't move the turn on which they reached their total, and a good lift brings it up to
  // now.
  claim if not attempt.outcome.is_good {
    @reached_at() == old @reached_at() and @has_made_a_lift() == old @has_made_a_lift()
  }

  claim if attempt.outcome.is_good and attempt.turn >= old @reached_at() {
    @reached_at() == attempt.turn
  }

  if @lift() == :snatch { @snatch.add(attempt) } else { @jerk.add(attempt) }
}

pub fn Card.attempts_taken(self) -> Int { @snatch.attempts.size + @jerk.attempts.size }

// Their total so far.
pub fn Card.total(self) -> Int {
  claim result >= 0
  claim if not @is_done() { result == @snatch.best() + @jerk.best() }
  claim if @is_done() {
    result
      == if @snatch.best() > 0 and @jerk.best() > 0 { @snatch.best() + @jerk.best() } else { 0 }
  }

  if @is_out() { 0 } else { @snatch.best() + @jerk.best() }
}

// The turn on which they reached that total.
pub fn Card.reached_at(self) -> Int {
  // It's the later of the two lifts that count. A miss, or a lift that was bettered, plays no part.
  claim every snatch in @snatch.attempts {
    every jerk in @jerk.attempts {
      if counts(snatch, @snatch) and counts(jerk, @jerk) { result == max(snatch.turn, jerk.turn) }
    }
  }

  claim @has_made_a_lift() or result == 0

  max(@snatch.counted()?.turn else 0, @jerk.counted()?.turn else 0)
}

spec fn counts(attempt: Attempt, series: Series) -> Bool {
  attempt.outcome.is_good and attempt.kilos == series.best()
}

pub spec fn Card.has_made_a_lift(self) -> Bool { @snatch.best() > 0 or @jerk.best() > 0 }
