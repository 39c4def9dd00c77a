import ./people { founders }

test "a lifter arrives with three weeks in their log" {
  ada = Lifter(:ada, 1)
  expect ada.log.size == 21
  expect ada.log[4].activity == :trained(:heavy)
}

test "a reading is within 1% of the truth, or half that with the sensor" (
  seed: Seed,
  days: List<Activity>,
  has_sensor: Bool,
) {
  gym = if has_sensor { Gym { owned: [:sensor] } } else { Gym {} }
  var lifter = Lifter(:bruno, seed)
  for day in days {
    lifter.spend_day(day, gym, seed)
    error = (lifter.reading() - lifter.ability()).abs()
    expect error * (if has_sensor { 200 } else { 100 }) <= lifter.ability()
  }
}

test "the same training leaves each founder in different form" (seed: Seed) {
  forms = founders.map(person => Lifter(person, seed).ability() - Int(person.talent) * 1000)
  expect Set.of(forms).size == 3
}

test "a lifter who competes every day is worn down, but can still lift" {
  var lifter = Lifter(:mei, 3)
  for _ in 0..100 { lifter.spend_day(:competed, Gym {}, 3, journey: 200) }
  expect lifter.ability() == 86_000
}

// On which of a fortnight's mornings the reading flatters them.
fn reads_high(person: Person) -> List<Bool> {
  var lifter = Lifter(person, 1), mornings = List<Bool>()
  for _ in 0..14 {
    lifter.spend_day(:trained(:light), Gym {}, 1)
    mornings.push(lifter.reading() > lifter.ability())
  }

  mornings
}

test "each lifter's readings have errors of their own" {
  expect Set.of(founders.map(person => reads_high(person))).size == 3
}
