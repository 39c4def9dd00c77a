// How a body answers training. A session tires it at once, and banks a gain that turns into fitness
// over the nights that follow. Tiredness is gone in days, and fitness lasts for months.
//
// A meet also leaves wear, which only time heals. What hasn't healed by the next meet comes out of
// fitness, so meets that are close together undo the training between them.
//
// Everything is counted in grams of a lifter's total, so that a saved game replays exactly.
import json { Json }

pub type Level = Int where 1 <= it <= 5
pub type Grams = Int where 0 <= it

// To the nearest kilogram.
pub fn whole_kilos(grams: Int) -> Int { (grams + 500).floor_div(1000) }

// The three ways in which lifters differ. The coach is never told them.
pub data Rates is Json { gain: Level, tiring: Level, recovery: Level }

pub type Load = Int where 0 <= it <= 500
pub type Care = Int where 0 <= it <= 30

// What one day asks of a body. Work builds fitness, strain tires, and care is the extra percentage
// of tiredness that goes that night. A day that's all out, as a meet is, leaves wear too.
pub data Dose is Json { work: Load = 0, strain: Load = 0, care: Care = 0, is_all_out: Bool = false }

// These are the same for everyone, so the wear from a meet takes anyone two weeks to heal.
const wear_from_going_all_out = 14_000
const wear_healed_each_night = 1000

pub type Wear = Int where 0 <= it <= wear_from_going_all_out

pub data Body { banked: Grams = 0, fitness: Grams = 0, tiredness: Grams = 0, wear: Wear = 0 }

// Each night, one part in this many of the banked gain becomes fitness.
const nights_to_absorb = 5

// Each night, one part in this many of fitness is lost.
const nights_to_fade = 125

table grams_gained_per_work(gain: Level) -> Int {
  1    => 13
  2    => 15
  3    => 17
  4    => 19
  else => 21
}

table grams_tired_per_strain(tiring: Level) -> Int {
  1    => 26
  2    => 33
  3    => 40
  4    => 48
  else => 57
}

pub table percent_shed_each_night(recovery: Level) -> Int {
  1    => 10
  2    => 13
  3    => 17
  4    => 22
  else => 28
}

// What training has added to a lifter's total today, which is negative for someone worn out.
pub fn Body.form(self) -> Int { @fitness - @tiredness - @wear }

// The percentage of a session that does any good. It's why heavy work every day doesn't pay.
pub fn Body.freshness(self) -> Int {
  claim 10 <= result <= 100

  max(10, 100 - @tiredness / 300)
}

fn Body.after_session(self, rates: Rates, dose: Dose) -> Body {
  // The tiredness arrives at once, and none of the strength does.
  claim result.fitness <= @fitness and result.form() <= @form()
  claim if dose.strain > 0 { result.form() < @form() }
  claim if dose.strain == 0 and not dose.is_all_out { result.form() == @form() }

  // Only going all out while still worn costs fitness. It costs all that wear, if there's that
  // much.
  claim @fitness - result.fitness == (if dose.is_all_out { min(@wear, @fitness) } else { 0 })

  // All work banks something, however tired the body is, and nothing else does.
  claim if dose.work > 0 { result.banked > @banked } else { result.banked == @banked }

  Body {
    banked: @banked + dose.work * grams_gained_per_work(rates.gain) * @freshness() / 100,
    fitness: if dose.is_all_out { max(0, @fitness - @wear) } else { @fitness },
    tiredness: @tiredness + dose.strain * grams_tired_per_strain(rates.tiring),
    wear: if dose.is_all_out { wear_from_going_all_out } else { @wear },
  }
}

fn Body.after_night(self, rates: Rates, care: Care) -> Body {
  // A night takes at least a tenth of the tiredness, and less than a hundredth of the fitness.
  claim result.tiredness * 10 <= @tiredness * 9
  claim result.fitness * 100 >= @fitness * 99

  // Rest makes no strength of its own.
  claim result.fitness + result.banked <= @fitness + @banked

  // The strength does arrive. A fifth of what's banked becomes fitness, and none of it is lost on
  // the way.
  claim @banked - result.banked == @banked / 5
  claim (result.fitness + result.banked) - (@fitness + @banked) >= -(@fitness / 100)

  absorbed = @banked / nights_to_absorb
  percent_kept = 100 - percent_shed_each_night(rates.recovery) - care
  Body {
    banked: @banked - absorbed,
    fitness: @fitness - @fitness / nights_to_fade + absorbed,
    tiredness: @tiredness * percent_kept / 100,
    wear: max(0, @wear - wear_healed_each_night),
  }
}

// The body on the next morning.
pub fn Body.after_day(self, rates: Rates, dose: Dose) -> Body {
  @after_session(rates, dose).after_night(rates, dose.care)
}

// Each day once, and in order. It's none only if a number on the way is too big for the code.
pub spec fn day_by_day(start: Body, rates: Rates, doses: [Dose]) -> Body? {
  last = doses.last() else return start
  before = day_by_day(start, rates, doses[..doses.size - 1]) else return none
  if not (before.after_day(rates, last) returns _) { return none }
  before.after_day(rates, last)
}

// The body on the morning after the last of these days.
pub fn Body.after_days(self, rates: Rates, doses: [Dose]) -> Body {
  claim day_by_day(self, rates, doses) == result

  // No rates, rest or care make wear heal any faster, and no training makes it heal any slower.
  claim if doses.all(dose => not dose.is_all_out) {
    result.wear == max(0, @wear - doses.size * wear_healed_each_night)
  }

  var body = self
  for day, dose in doses {
    invariant day_by_day(self, rates, doses[..day]) == body

    body = body.after_day(rates, dose)
  }

  body
}

// Whether this body has no more strength than the other, now or to come, and is no fresher.
pub spec fn is_behind(body: Body, other: Body) -> Bool {
  body.fitness <= other.fitness
    and body.banked <= other.banked
    and body.tiredness >= other.tiredness
    and body.wear >= other.wear
}

// Strain or wear that builds nothing, as from a meet or a journey, puts a body behind. The same
// training from then on never lets it get ahead.
pub proof fn extra_strain_never_pays(
  strained: Body,
  spared: Body,
  rates: Rates,
  dose: Dose,
  gentler: Dose,
) {
  require is_behind(strained, spared)
  require dose.work <= gentler.work and dose.care == gentler.care and dose.strain >= gentler.strain
  require dose.is_all_out or not gentler.is_all_out
  claim is_behind(strained.after_day(rates, dose), spared.after_day(rates, gentler))

  // Nor is it ever free. Whatever the rates and the care, each unit of it is still felt next
  // morning.
  claim strained.after_day(rates, dose).tiredness
    >= spared.after_day(rates, gentler).tiredness + 10 * (dose.strain - gentler.strain)
}

// The same goes for any number of days that both bodies share.
pub proof fn nobody_catches_up(strained: Body, spared: Body, rates: Rates, doses: [Dose]) {
  require is_behind(strained, spared)
  claim if day_by_day(strained, rates, doses) is some(behind)
      and day_by_day(spared, rates, doses) is some(ahead) {
    is_behind(behind, ahead)
  }

  if doses.last() is some(last) {
    spec earlier = doses[..doses.size - 1]
    nobody_catches_up(strained, spared, rates, earlier)
    if day_by_day(strained, rates, earlier) is some(behind)
        and day_by_day(spared, rates, earlier) is some(ahead) {
      extra_strain_never_pays(behind, ahead, rates, last, last)
    }
  }
}
