import ./chance { Seed }
import ./gear { Gear, Gym }
import ./lifter { Lifter }
import ./training { Plan, Session, Template, dose }
import ./week { Trip, days_for }

const average = Rates { gain: 3, tiring: 3, recovery: 3 }

// A log with no luck in its readings, for someone whose talent is 150 kg.
fn exact_log(rates: Rates, weeks: Int) -> List<Entry> {
  week: List<Session> = [:heavy, :heavy, :rest, :light, :solid, :rest, :rest]
  var log = List<Entry>(), body = Body {}
  for day in 0..weeks * 7 {
    today = dose(:trained(week[day % 7]), Gym {})
    body = body.after_day(rates, today)
    log.push(Entry {
      activity: :trained(week[day % 7]),
      dose: today,
      reading: 150_000 + body.form(),
    })
  }

  log
}

test "the right guess goes through every exact reading, and foretells the next week's" {
  log = exact_log(average, 9)
  drawn = sketch(average, log[..56], planned: log[56..].map(entry => entry.dose))
  expect drawn.entries == log[14..56] and drawn.miss() == 0
  expect drawn.ahead.map(morning => morning.total) == log[56..].map(entry => entry.reading)
}

test "a wrong guess misses" {
  expect sketch(Rates { ..average, recovery: 1 }, exact_log(average, 3)).miss() > 1000
}

test "the best fit to exact readings is the truth" (rates: Rates) {
  expect best_fit(exact_log(rates, 2)) == rates
}

test "the three weeks that a lifter arrives with are enough to forecast a taper within 3 kg" {
  seed = u32(each(0..13))
  var lifter = Lifter(:ada, seed)
  week: List<Session> = [:heavy, :heavy, :light, :rest, :rest]
  planned = week.map(session => dose(:trained(session), Gym {}))
  forecast = sketch(best_fit(lifter.log), lifter.log, planned: planned).ahead[4].total
  for session in week { lifter.spend_day(:trained(session), Gym {}, seed) }
  expect (forecast - lifter.ability()).abs() < 3000
}

test "an empty log draws nothing" {
  expect sketch(average, []).past.is_empty() and sketch(average, []).miss() == 0
}

test "the truth fits a new lifter's log well, and its opposite doesn't" {
  lifter = Lifter(:ada, 1)
  best = best_fit(lifter.log)
  expect fits_well(lifter.rates, best, lifter.log)
  expect not fits_well(Rates { gain: 1, tiring: 1, recovery: 3 }, best, lifter.log)
}

data LoggedWeek { plan: Plan, has_meet: Bool, gym: Gym }

fn after_weeks(seed: Seed, weeks: [LoggedWeek]) -> Lifter {
  var lifter = Lifter(:mei, seed)
  for week in weeks {
    lifter.plan = week.plan
    trip = if week.has_meet { some(Trip { meet: :casino, party: [:mei] }) } else { none }
    for day in days_for(lifter.program(), trip) {
      lifter.spend_day(day.activity, week.gym, seed, journey: day.journey)
    }
  }

  lifter
}

test "the true rates fit well, whatever the luck, the training, the meets and the equipment" (
  seed: Seed,
  weeks: List<LoggedWeek>,
) {
  set_time_limit(2m)
  lifter = after_weeks(seed, weeks)
  expect fits_well(lifter.rates, best_fit(lifter.log), lifter.log)
}

// Two months of building, with a taper and a meet in every fourth week.
fn after_two_months(seed: Seed, gym: Gym) -> Lifter {
  after_weeks(seed, List.filled_by(8, week => {
    has_meet = week % 4 == 1
    LoggedWeek {
      plan: if has_meet { Template.taper.plan } else { Template.build.plan },
      has_meet,
      gym,
    }
  }))
}

test "every guess that fits well forecasts a taper within 2%" {
  (seed, gym) = (u32(each(0..26)), each(Gym {}, Gym { owned: Gear.all }))
  lifter = after_two_months(seed, gym)
  taper = Template.taper.plan[..5]
  var tapered = copy lifter
  for session in taper { tapered.spend_day(:trained(session), gym, seed) }

  planned = taper.map(session => dose(:trained(session), gym))
  for guess in good_fits(lifter.log) {
    forecast = sketch(guess, lifter.log, planned: planned).ahead[4].total
    expect (forecast - tapered.ability()).abs() * 100 <= tapered.ability() * 2
  }
}

test "with the sensor, at most half as many guesses fit well" {
  [by_eye, by_sensor] = [Gym {}, Gym { owned: [:sensor] }].map(gym => {
    List.filled_by(13, seed => good_fits(after_two_months(u32(seed), gym).log).size).sum()
  }) else panic("there are two gyms")

  expect by_sensor * 2 <= by_eye
}
