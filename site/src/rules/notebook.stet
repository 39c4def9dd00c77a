// The coach's notebook. It draws a line through a log from a guess at the rates, and carries that
// line into the days ahead. It's never given the true rates, so a bad guess makes a bad forecast.
import ./body { Body, Dose, Rates, day_by_day }
import ./logbook { Entry, body_after, reading_spread }
import ./training { friday }

// The notebook shows the last six weeks, and judges a guess by them.
pub const days_shown = 42

// The line is pinned to the last week's readings, so that even a poor guess starts in the right
// place.
const days_pinned = 7

// One morning, in grams. `fresh` is the total that they'd lift if they weren't tired.
pub data Morning { total: Int, fresh: Int }

pub data Sketch {
  // The end of the log, and the line's value for each of those entries.
  entries: List<Entry>,
  past: List<Morning>,
  // The morning after each of the doses that are still to come.
  ahead: List<Morning>,
}

pub fn sketch(guess: Rates, log: [Entry], planned: [Dose] = []) -> Sketch {
  first_shown = max(0, log.size - days_shown)
  entries = log[first_shown..]
  start = body_after(guess, log[..first_shown])
  past = each_morning(start, guess, entries.map(entry => entry.dose))
  ahead = each_morning(past.last() else start, guess, planned)
  level = level_of(entries, past)
  Sketch {
    entries,
    past: past.map(body => morning(body, level)),
    ahead: ahead.map(body => morning(body, level)),
  }
}

// A log ends on a Sunday while a week is being planned. Saturday morning is after Friday's session,
// and after any journey.
pub fn days_to_saturday(weeks_ahead: Int) -> Int { weeks_ahead * 7 + friday + 1 }

pub fn Sketch.saturday(self, weeks_ahead: Int = 0) -> Morning {
  claim if 0 <= weeks_ahead * 7 + 4 < @ahead.size { result == @ahead[weeks_ahead * 7 + 4] }

  @ahead[days_to_saturday(weeks_ahead) - 1]
}

// A day that's planned changes no morning before it.
pub proof fn the_line_looks_no_further(
  guess: Rates,
  log: [Entry],
  one: [Dose],
  other: [Dose],
  day: Int,
) {
  require 0 <= day < min(one.size, other.size) and one[..day + 1] == other[..day + 1]
  claim if sketch(guess, log, planned: one) returns drawn
      and sketch(guess, log, planned: other) returns redrawn {
    drawn.past == redrawn.past and drawn.ahead[day] == redrawn.ahead[day]
  }
}

fn morning(body: Body, level: Int) -> Morning {
  Morning { total: level + body.form(), fresh: level + body.fitness }
}

fn each_morning(start: Body, rates: Rates, doses: [Dose]) -> List<Body> {
  claim result.size == doses.size
  claim every day, body in result { day_by_day(start, rates, doses[..day + 1]) == body }

  var body = start, bodies = List<Body>()
  for day, dose in doses {
    invariant day_by_day(start, rates, doses[..day]) == body

    body = body.after_day(rates, dose)
    bodies.push(body)
  }

  bodies
}

// What the latest readings leave once training is accounted for, which stands in for talent.
fn level_of(entries: [Entry], bodies: [Body]) -> Int {
  pinned = min(days_pinned, entries.size)
  var sum = 0
  for at in entries.size - pinned..entries.size { sum += entries[at].reading - bodies[at].form() }
  sum / max(pinned, 1)
}

// How far the line is from a reading on average, in grams.
pub fn Sketch.miss(self) -> Int {
  var sum = 0
  for at, entry in @entries { sum += (entry.reading - @past[at].total).abs() }
  sum / max(@entries.size, 1)
}

// Whether the line could be the truth, if it were moved up or down: no reading would then be
// further from it than a reading can be.
fn Sketch.could_be_true(self) -> Bool {
  var lowest = Int.min_value(), highest = Int.max_value()
  for at, entry in @entries {
    spread = Int(reading_spread(entry.by_sensor))
    lowest = max(lowest, entry.reading * 1000 / (1000 + spread) - @past[at].total)
    highest = min(highest, entry.reading * 1000 / (1000 - spread) - @past[at].total)
  }

  lowest <= highest
}

fn every_guess() -> List<Rates> {
  List.filled_by(125, i => Rates { gain: 1 + i / 25, tiring: 1 + i / 5 % 5, recovery: 1 + i % 5 })
}

// The guess whose line misses the readings by least.
pub fn best_fit(log: [Entry]) -> Rates {
  every_guess().min_by(guess => sketch(guess, log).miss()) else panic("there are 125 guesses")
}

// Readings are never exact, so a guess fits well if it misses by little more than the best one
// does. A wrong guess can follow their errors and beat the truth by more than that, so one that the
// readings don't rule out fits well too.
pub fn fits_well(guess: Rates, best: Rates, log: [Entry]) -> Bool {
  drawn = sketch(guess, log)
  drawn.miss() * 100 <= sketch(best, log).miss() * 120 or drawn.could_be_true()
}

pub fn good_fits(log: [Entry]) -> List<Rates> {
  best = best_fit(log)
  every_guess().filter(guess => fits_well(guess, best, log))
}
