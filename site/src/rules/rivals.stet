// How strong the other clubs' lifters are. They have bodies like anyone else's, and follow a stock
// routine, with a taper for the meet.
import ./body { Body, Dose, Grams }
import ./calendar { Week, season_of }
import ./chance { Seed }
import ./gear { Gym }
import ./lifter { rates_for, total_with }
import ./people { Person }
import ./training { Session, Template, dose, saturday }

const weeks_of_head_start = 2

// The other clubs buy equipment too, but slowly.
table gym_in(season: Int) -> Gym {
  1    => Gym {}
  2    => Gym { owned: [:rack] }
  else => Gym { owned: [:rack, :ice_tub] }
}

fn doses(sessions: [Session], week: Week) -> List<Dose> {
  sessions.map(session => dose(:trained(session), gym_in(season_of(week))))
}

// The total that a rival could lift on the Saturday of this week.
pub fn ability(person: Person, seed: Seed, week: Week) -> Grams {
  rates = rates_for(seed, person)
  var body = Body {}
  for earlier in -weeks_of_head_start..week {
    body = body.after_days(rates, doses(Template.build.plan, max(earlier, 0)) + [Dose {}])
  }

  total_with(person, body.after_days(rates, doses(Template.taper.plan[..saturday], week)))
}

test "rivals get stronger from season to season" (seed: Seed) {
  expect ability(:pip, seed, 0) < ability(:pip, seed, 12) < ability(:pip, seed, 24)
}
