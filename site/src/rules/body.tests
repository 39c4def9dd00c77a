const average = Rates { gain: 3, tiring: 3, recovery: 3 }
const hard_day = Dose { work: 100, strain: 120 }

fn rest(days: Size) -> List<Dose> { List.filled(days, Dose {}) }

test "one hard day, worked out by hand" {
  // It banks 1,700 g, of which a fifth arrives overnight. It costs 4,800 g, of which 17% goes.
  morning = Body {}.after_day(average, hard_day)
  expect morning == Body { banked: 1360, fitness: 340, tiredness: 3984 }
  expect morning.form() == -3644
}

test "a hard day leaves anyone weaker tomorrow, and stronger in a month" {
  rates = Rates { gain: each(1..=5), tiring: each(1..=5), recovery: each(1..=5) }
  tomorrow = Body {}.after_day(rates, hard_day)
  expect tomorrow.form() < 0
  expect tomorrow.after_days(rates, rest(30)).form() > 0
}

test "a tired body gets less from the same session" {
  expect Body { tiredness: 15_000 }.after_session(average, hard_day).banked == 850
  expect Body { tiredness: 90_000 }.after_session(average, hard_day).banked == 170
}

test "care sheds more tiredness" {
  expect Body { tiredness: 10_000 }.after_day(average, Dose { care: 15 }).tiredness == 6800
}

const all_out = Dose { is_all_out: true }

test "wear comes off the total, and heals by a kilogram a night however much care it gets" {
  sunday = Body {}.after_day(average, all_out)
  expect sunday == Body { wear: 13_000 } and sunday.form() == -13_000
  expect sunday.after_day(average, Dose { care: 30 }).form() == -12_000
}

test "going all out again turns the wear that's left into lost fitness" {
  expect Body { fitness: 30_000, wear: 7000 }.after_session(average, all_out)
    == Body { fitness: 23_000, wear: 14_000 }
  expect Body { fitness: 30_000 }.after_session(average, all_out).fitness == 30_000
  expect Body { fitness: 30_000, wear: 7000 }.after_session(average, hard_day).fitness == 30_000
}

test "a lifter can't lose more fitness than they have" {
  expect Body { fitness: 2000, wear: 7000 }.after_session(average, all_out) == Body { wear: 14_000 }
}

// How many days of rest bring the best form, after three weeks of training.
fn days_to_peak(rates: Rates) -> Int {
  trained = Body {}.after_days(rates, List.filled(21, Dose { work: 65, strain: 60 }))
  List.filled_by(60, days => days).max_by(days => trained.after_days(rates, rest(days)).form())
    else 0
}

test "a peak comes and goes, and comes sooner for a quick recoverer" {
  quick = days_to_peak(Rates { ..average, recovery: 5 })
  slow = days_to_peak(Rates { ..average, recovery: 1 })
  expect 0 < quick < slow < 59
}
