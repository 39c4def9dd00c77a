// One lifter's line on the scoreboard: three attempts at each of the two lifts.
import json { Json }
import ./people { Person }

pub table Lift | title: Str {
  snatch       | "Snatch"
  jerk         | "Clean and jerk"
}

pub const empty_bar = 20

// The bar is only ever loaded to a whole number of kilograms.
pub type Kilos = Int where empty_bar <= it

// How an attempt looked to the hall.
pub table Outcome | is_good: Bool | remark: Str {
  easy            | true          | "It flew up. There's more there."
  firm            | true          | "Firm, with a little in hand."
  grind           | true          | "A grind. That was near the limit."
  near_miss       | false         | "So close. Another try might go."
  clear_miss      | false         | "Too heavy today."
}

pub Outcome is Json

// The turn counts every attempt in the meet, and settles ties.
pub data Attempt is Json { kilos: Kilos, outcome: Outcome, turn: Size }

pub const attempts_per_lift = 3

pub type Series { pub readonly attempts: List<Attempt> }
  claim @attempts.size <= attempts_per_lift
  // The weight never goes down, and after a good lift it has to go up.
  claim every i in 1..@attempts.size {
    @attempts[i].kilos >= @attempts[i - 1].kilos
      and (@attempts[i].kilos > @attempts[i - 1].kilos or not @attempts[i - 1].outcome.is_good)
  }

pub Series is Json

fn Series.new() -> Series { Series { attempts: [] } }

fn Series.is_over(self) -> Bool { @attempts.size == attempts_per_lift }

fn Series.least(self) -> Kilos {
  last = @attempts.last() else return empty_bar
  if last.outcome.is_good { last.kilos + 1 } else { last.kilos }
}

fn Series.add(edit self, attempt: Attempt) {
  require not @is_over() and attempt.kilos >= @least()
  claim @attempts == old @attempts + [attempt]

  @attempts.push(attempt)
}

// The one attempt that counts. Since weights only rise, it's the last good one.
pub fn Series.counted(self) -> Attempt? { @attempts.last_where(it => it.outcome.is_good) }

// The weight that counts, or 0 before there's been a good lift.
pub fn Series.best(self) -> Int {
  claim every it in @attempts {
    if it.outcome.is_good { it.kilos <= result }
  }

  claim result == 0 or (any it in @attempts { it.outcome.is_good and it.kilos == result })

  @counted()?.kilos else 0
}

fn Series.has_bombed(self) -> Bool { @is_over() and @best() == 0 }

pub type Card {
  pub readonly person: Person,
  pub readonly snatch: Series,
  pub readonly jerk: Series,
}
  claim @jerk.attempts.is_empty() or @snatch.is_over()

pub Card is Json

pub fn Card.new(person: Person) -> Card { Card { person, snatch: Series(), jerk: Series() } }

pub fn Card.series(self, lift: Lift) -> Series {
  match lift {
    :snatch => @snatch
    :jerk => @jerk
  }
}

// Three misses at either lift leave a lifter with no total.
pub fn Card.is_out(self) -> Bool { @snatch.has_bombed() or @jerk.has_bombed() }

pub fn Card.is_done(self) -> Bool { @is_out() or @jerk.is_over() }

// The lift that they're on.
pub fn Card.lift(self) -> Lift {
  if @snatch.is_over() { :jerk } else { :snatch }
}

// The lightest weight that they may call next.
pub fn Card.least(self) -> Kilos { @series(@lift()).least() }

pub fn Card.add(edit self, attempt: Attempt) {
  proved require not @is_done() and attempt.kilos >= @least()
  claim @person == old @person
  claim @snatch.attempts + @jerk.attempts == old @snatch.attempts + old @jerk.attempts + [attempt]

  if @lift() == :snatch { @snatch.add(attempt) } else { @jerk.add(attempt) }
}

pub fn Card.attempts_taken(self) -> Int { @snatch.attempts.size + @jerk.attempts.size }

// Their total so far.
pub fn Card.total(self) -> Int {
  claim result >= 0
  claim if @is_done() {
    result
      == if @snatch.best() > 0 and @jerk.best() > 0 { @snatch.best() + @jerk.best() } else { 0 }
  }

  if @is_out() { 0 } else { @snatch.best() + @jerk.best() }
}

// The turn on which they reached that total.
pub fn Card.reached_at(self) -> Int {
  max(@snatch.counted()?.turn else 0, @jerk.counted()?.turn else 0)
}
