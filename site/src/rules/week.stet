// Turns the coach's plans for a week into each lifter's seven days, and a bill.
import json { Json }
import ./calendar { Meet, Travel }
import ./gear { Gym }
import ./lifter { Lifter }
import ./logbook { Entry }
import ./people { Person }
import ./training { Activity, Journey, Plan, Program, Session, dose, friday, saturday }

pub const most_entries = 3

// Who is going to Saturday's meet, and how.
pub data Trip is Json { meet: Meet, party: List<Person> = [], travel: Travel = :van }
  where party.size <= most_entries

// Nobody is added to a party that's full.
pub fn Trip.set_going(edit self, person: Person, is_going: Bool) {
  claim identical(self, Trip { ..old self, party: @party })
  claim every other: Person {
    other == person or @party.has(other) == (old @party).has(other)
  }

  claim if (old @party).all_distinct(it => it) { @party.all_distinct(it => it) }

  @party.retain(other => other != person)
  if is_going and @party.size < most_entries { @party.push(person) }
}

pub data Day { activity: Activity, journey: Journey = 0 }

// What a lifter is down for on a day of the week, counting from Monday at 0.
pub spec fn planned_day(program: Program, trip: Trip?, day: Int) -> Day {
  if not 0 <= day < 6 { return Day { activity: :trained(:rest) } }
  session = Activity.trained(program.plan[day])
  match trip {
    some(it) if it.party.has(program.person) and day == 5 => Day { activity: :competed }
    some(it) if it.party.has(program.person) and day == 4 => Day {
      activity: session,
      journey: it.meet.hours_away * it.travel.strain_per_hour,
    }
    else => Day { activity: session }
  }
}

// Whether a log has gained just these days of the week, once each and in order, as they were
// planned.
pub spec fn has_logged(
  before: Lifter,
  log: [Entry],
  trip: Trip?,
  gym: Gym,
  from: Int,
  to: Int,
) -> Bool {
  log.size == before.log.size + to - from
    and from <= to
    and log[..before.log.size] == before.log
    and every day in from..to {
      is_entry_for(log[before.log.size + day - from], planned_day(before.program(), trip, day), gym)
    }
}

spec fn is_entry_for(entry: Entry, day: Day, gym: Gym) -> Bool {
  entry.activity == day.activity and entry.dose == dose(day.activity, gym, journey: day.journey)
}

// From Monday to Sunday. Those who compete travel on Friday evening.
pub fn days_for(program: Program, trip: Trip?) -> List<Day> {
  claim result.size == 7
  claim every day in 0..7 { result[day] == planned_day(program, trip, day) }

  var days = program.plan.map(session => Day { activity: :trained(session) })
  days.push(Day { activity: :trained(:rest) })
  if trip is some(going) and going.party.has(program.person) {
    days[friday].journey = going.meet.journey(going.travel)
    days[saturday].activity = :competed
  }

  days
}

pub data Bill { massages: Int, entries: Int, fares: Int }

pub fn Bill.total(self) -> Int { @massages + @entries + @fares }

// What a week should cost: every massage that's really taken, and a fee and a fare for each who
// goes.
pub spec fn cost_of_week(programs: [Program], trip: Trip?) -> Int {
  programs.sum(program => massages_taken(program, trip) * Session.massage.price) + match trip {
    some(it) => it.party.size * (it.meet.fee + it.meet.hours_away * it.travel.fare_per_hour)
    none => 0
  }
}

spec fn massages_taken(program: Program, trip: Trip?) -> Int {
  [0, 1, 2, 3, 4, 5, 6].count(day => planned_day(program, trip, day).activity == :trained(:massage))
}

pub fn bill_for(programs: [Program], trip: Trip?) -> Bill {
  claim result.massages + result.entries + result.fares == cost_of_week(programs, trip)

  massages = programs.sum(program => cost_of_massages(program, trip))
  going = trip else return Bill { massages, entries: 0, fares: 0 }
  Bill {
    massages,
    entries: going.party.size * going.meet.fee,
    fares: going.party.size * going.meet.fare(going.travel),
  }
}

fn cost_of_massages(program: Program, trip: Trip?) -> Int {
  claim result == massages_taken(program, trip) * Session.massage.price

  days_for(program, trip).sum(price_of)
}

fn price_of(day: Day) -> Int {
  match day.activity {
    :trained(session) => session.price
    :competed => 0
  }
}

test "only those who go pay, travel and miss Saturday's session" {
  plan: Plan = [:heavy, :rest, :rest, :rest, :massage, :massage]
  programs = [Program { person: :ada, plan }, Program { person: :mei, plan }]
  trip = Trip { meet: :regionals, party: [:ada], travel: :train }

  expect bill_for(programs, trip) == Bill { massages: 36, entries: 30, fares: 28 }
  expect days_for(programs[0], trip)[friday..] == [
    Day { activity: :trained(:massage), journey: 40 },
    Day { activity: :competed },
    Day { activity: :trained(:rest) },
  ]
  expect days_for(programs[1], trip) == days_for(programs[1], none)
}
