// One of the club's lifters. Their strength isn't stored: it's worked out from their log. What
// they're going to do is in plans.stet.
import json { Json }
import ./body { Body, Grams, Rates, day_by_day }
import ./calendar { Week }
import ./chance { Seed, luck, vary }
import ./gear { Gym }
import ./logbook { Entry, body_after, reading_spread }
import ./people { Person }
import ./training { Activity, Journey, Plan, Program, Session, Template, dose }

part plans

// Each of these has a strength and a weakness. The seed deals them out.
const temperaments = [
  Rates { gain: 2, tiring: 1, recovery: 2 },
  Rates { gain: 5, tiring: 5, recovery: 3 },
  Rates { gain: 2, tiring: 4, recovery: 5 },
  Rates { gain: 4, tiring: 2, recovery: 1 },
  Rates { gain: 3, tiring: 3, recovery: 4 },
  Rates { gain: 4, tiring: 4, recovery: 2 },
  Rates { gain: 2, tiring: 2, recovery: 4 },
  Rates { gain: 5, tiring: 3, recovery: 1 },
  Rates { gain: 3, tiring: 5, recovery: 5 },
  Rates { gain: 3, tiring: 1, recovery: 1 },
  Rates { gain: 4, tiring: 5, recovery: 4 },
  Rates { gain: 1, tiring: 1, recovery: 5 },
  Rates { gain: 3, tiring: 2, recovery: 3 },
]

// The seed cuts the pack, and each lifter takes the next card.
pub fn rates_for(seed: Seed, person: Person) -> Rates {
  cut = Int(seed) % temperaments.size
  temperaments[(cut + Int(person)) % temperaments.size]
}

pub proof fn no_two_lifters_are_alike(seed: Seed, one: Person, other: Person) {
  require one != other and one.team == :ours and other.team == :ours
  claim rates_for(seed, one) != rates_for(seed, other)
  claim Lifter(one, seed).rates != Lifter(other, seed).rates
}

pub type Lifter {
  pub readonly person: Person,
  pub readonly log: List<Entry>,
  pub readonly rates: Rates,
  // This week's six days.
  pub plan: Plan,
  // Whether this week's plan was pencilled in before the week came, or left by a withdrawal.
  pub readonly is_pencilled: Bool = false,
  // The plans that are pencilled in for later weeks.
  pub readonly pencilled: Map<Week, Plan> = Map(),
  // The usual plan, leaving aside any change to this week's days. `usual_this_week` counts those.
  usual_before_changes: Plan,
  // The later weeks that have been made usual. Each plan lasts until the next of them.
  pub readonly made_usual: Map<Week, Plan> = Map(),
  // The coach's guess at the rates, which changes only the forecasts.
  pub guess: Rates,
}
  claim every method { @person == old @person and @rates == old @rates }

// Saves keep the name "routine". saves.stet converts the "later_routines" of an older one.
pub Lifter is Json {
  usual_before_changes as "routine"
  removed = ["later_routines"]
}

// Everyone arrives with three weeks in their log. They're uneven, so that there's something to
// learn.
const earlier_training: List<Session> = [
  :solid, :light, :solid, :rest, :heavy, :light, :rest,
  :heavy, :heavy, :solid, :heavy, :heavy, :rest, :rest,
  :rest, :rest, :light, :rest, :solid, :light, :rest,
]

pub fn Lifter.new(person: Person, seed: Seed) -> Lifter {
  claim result.person == person and result.rates == rates_for(seed, person)
  claim result.log.size == 21 and result.log.all(entry => not entry.dose.is_all_out)

  claim result.is_read_truly() and result.has_nothing_planned()

  // The first guess is the same for everyone, so it gives nothing away.
  claim result.guess == Rates { gain: 3, tiring: 3, recovery: 3 }

  var lifter = Lifter {
    person,
    log: [],
    rates: rates_for(seed, person),
    plan: Template.build.plan,
    usual_before_changes: Template.build.plan,
    guess: Rates { gain: 3, tiring: 3, recovery: 3 },
  }

  for session in earlier_training { lifter.spend_day(:trained(session), Gym {}, seed) }
  lifter
}

// The total that someone could lift with this body. Even the most worn out can lift half their
// talent.
pub fn total_with(person: Person, body: Body) -> Grams {
  // Every gram of tiredness and of wear comes off it, as far as that.
  claim result
    == max(person.talent * 1000 + body.fitness - body.tiredness - body.wear, person.talent * 500)

  talent = Int(person.talent) * 1000
  max(talent + body.form(), talent / 2)
}

// The total that they could really lift this morning.
pub fn Lifter.ability(self) -> Grams { total_with(@person, body_after(@rates, @log)) }

// The log's estimate of that.
pub fn Lifter.reading(self) -> Grams { @log.last()?.reading else Int(@person.talent) * 1000 }

pub spec fn Lifter.is_read_truly(self) -> Bool { ends_near_the_truth(@log, @person, @rates) }

// Whether the last reading is within 1% of the total that this log really leaves.
spec fn ends_near_the_truth(log: [Entry], person: Person, rates: Rates) -> Bool {
  opaque

  last = log.last() else return false
  body = day_by_day(Body {}, rates, log.map(entry => entry.dose)) else return false
  truth = max(person.talent * 1000 + body.fitness - body.tiredness - body.wear, person.talent * 500)
  (last.reading - truth).abs() * 100 <= truth
}

pub proof fn a_true_reading_is_near(lifter: Lifter) {
  require lifter.is_read_truly()
  claim (lifter.reading() - lifter.ability()).abs() * 100 <= lifter.ability()
}

pub fn Lifter.spend_day(edit self, activity: Activity, gym: Gym, seed: Seed, journey: Journey = 0) {
  // The past is never rewritten, and nothing else about the lifter changes.
  claim @log.size == old @log.size + 1 and @log[..old @log.size] == old @log
  claim identical(self, Lifter { ..old self, log: @log })
  claim @log[@log.size - 1].dose == dose(activity, gym, journey: journey)
  claim @log[@log.size - 1].activity == activity

  // The reading is within 1% of what they could really lift, or half that with the sensor.
  claim @is_read_truly()
  claim (@reading() - @ability()).abs() * (if gym.has(:sensor) { 200 } else { 100 }) <= @ability()
  claim @log[@log.size - 1].by_sensor == gym.has(:sensor)

  today = dose(activity, gym, journey: journey)
  truth = total_with(@person, body_after(@rates, @log).after_day(@rates, today))
  by_sensor = gym.has(:sensor)
  reading = vary(truth, luck(seed, @person, @log.size), reading_spread(by_sensor))
  @log.push(Entry { activity, dose: today, reading, by_sensor })

  // The log that they now have leaves the total that the reading was taken from.
  prove @log.map(entry => entry.dose)[..@log.size - 1] == (old @log).map(entry => entry.dose)
  prove day_by_day(Body {}, @rates, @log.map(entry => entry.dose))
    == body_after(@rates, old @log).after_day(@rates, today)
  prove @ability() == truth and @reading() == reading
}

pub spec fn Lifter.differs_only_in_log(self, was: Lifter) -> Bool {
  identical(self, Lifter { ..was, log: @log })
}

// Two lifters of the same talent and rates who've had the same doses are exactly as strong,
// whatever their readings said and whatever the coach guesses or plans.
pub proof fn only_training_counts(one: Lifter, other: Lifter) {
  require one.person == other.person and one.rates == other.rates
  require one.log.map(entry => entry.dose) == other.log.map(entry => entry.dose)
  claim one.ability() == other.ability()
}
