// How strong the other clubs' lifters are. They have bodies like anyone else's, and follow a modest
// routine, with a taper for the meet. So they improve, but a well-run club can catch them.
import ./body { Body, Dose, Grams, Rates, whole_kilos }
import ./calendar { Meet, Week, season_of }
import ./gear { Gym }
import ./lifter { total_with }
import ./people { Person }
import ./training { Plan, Session, Template, dose, saturday }

const rates = Rates { gain: 3, tiring: 3, recovery: 3 }
const routine: Plan = [:solid, :light, :solid, :rest, :solid, :light]
const weeks_of_head_start = 10

fn doses(sessions: [Session]) -> List<Dose> {
  sessions.map(session => dose(:trained(session), Gym {}))
}

// The total that a rival could lift on the Saturday of this week.
pub fn ability(person: Person, week: Week) -> Grams {
  var body = Body {}
  for _ in 0..weeks_of_head_start + week { body = body.after_days(rates, doses(routine + [:rest])) }

  total_with(person, body.after_days(rates, doses(Template.taper.plan[..saturday])))
}

// What a meet's rivals can total in whole kilograms, from the strongest down.
pub fn field_totals(meet: Meet, week: Week) -> List<Int> {
  meet.rivals(season_of(week)).map(rival => whole_kilos(ability(rival, week))).sorted().reversed()
}

pub data FieldRange { weakest: Int, strongest: Int }

pub fn field_range(meet: Meet, week: Week) -> FieldRange {
  [strongest, .., weakest] = field_totals(meet, week) else panic("every meet has five rivals")
  FieldRange { weakest, strongest }
}

// The field's totals are in whole kilograms. A tie doesn't beat.
pub fn rivals_beaten(field: [Int], forecast: Int) -> Int {
  field.count(total => total < whole_kilos(forecast))
}

test "rivals get stronger from season to season" {
  expect ability(:pip, 0) < ability(:pip, 12) < ability(:pip, 24)
}

test "every rival goes on improving, to the last week of a career" {
  (person, week) = (each(people.rivals), each(0..35))
  expect ability(person, week) < ability(person, week + 1)
}
