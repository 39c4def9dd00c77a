// Turns the coach's plans for a week into each lifter's seven days, and a bill.
import json { Json }
import ./calendar { Meet, Travel }
import ./lifter { Lifter }
import ./people { Person }
import ./training { Activity, Journey, friday, saturday }

pub const most_entries = 3

// Who is going to Saturday's meet, and how.
pub data Trip is Json { meet: Meet, party: List<Person> = [], travel: Travel = :van }
  where party.size <= most_entries

pub data Day { activity: Activity, journey: Journey = 0 }

// From Monday to Sunday. Those who compete travel on Friday evening.
pub fn days_for(lifter: Lifter, trip: Trip?) -> List<Day> {
  var days = lifter.plan.map(session => Day { activity: :trained(session) })
  days.push(Day { activity: :trained(:rest) })
  if trip is some(going) and going.party.has(lifter.person) {
    days[friday].journey = going.meet.journey(going.travel)
    days[saturday].activity = :competed
  }

  days
}

pub data Bill { massages: Int, entries: Int, fares: Int }

pub fn Bill.total(self) -> Int { @massages + @entries + @fares }

pub fn bill_for(lifters: [Lifter], trip: Trip?) -> Bill {
  massages = lifters.sum(lifter => days_for(lifter, trip).sum(price_of))
  going = trip else return Bill { massages, entries: 0, fares: 0 }
  Bill {
    massages,
    entries: going.party.size * going.meet.fee,
    fares: going.party.size * going.meet.fare(going.travel),
  }
}

fn price_of(day: Day) -> Int {
  match day.activity {
    :trained(session) => session.price
    :competed => 0
  }
}

test "only those who go pay, travel and miss Saturday's session" {
  var lifters = [Lifter(:ada, 1), Lifter(:mei, 1)]
  for edit lifter in lifters {
    lifter.plan = [:heavy, :rest, :rest, :rest, :massage, :massage]
  }

  trip = Trip { meet: :regionals, party: [:ada], travel: :train }

  expect bill_for(lifters, trip) == Bill { massages: 36, entries: 30, fares: 28 }
  expect days_for(lifters[0], trip)[friday..] == [
    Day { activity: :trained(:massage), journey: 40 },
    Day { activity: :competed },
    Day { activity: :trained(:rest) },
  ]
  expect days_for(lifters[1], trip) == days_for(lifters[1], none)
}
