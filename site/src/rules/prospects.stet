// What the notebook expects from the rest of a lifter's season, as it's planned now.
import ./body { Dose, whole_kilos }
import ./calendar { Week }
import ./game { Game }
import ./lifter { Lifter }
import ./notebook { Morning, sketch }
import ./training { Program, dose, friday }
import ./week { days_for }

// `ahead` has the morning after each day, from this week's Monday to the season's last Sunday.
pub data Prospects { first: Week, today: Morning, ahead: List<Morning> }

pub fn prospects(game: Game, lifter: Lifter) -> Prospects {
  doses = game.weeks_left().flat_map(week => doses_in(game, lifter, week))
  drawn = sketch(lifter.guess, lifter.log, planned: doses)
  today = drawn.past.last() else panic("every lifter arrives with a log")
  Prospects { first: game.week, today, ahead: drawn.ahead }
}

fn doses_in(game: Game, lifter: Lifter, week: Week) -> List<Dose> {
  program = Program { person: lifter.person, plan: game.plan_for(lifter, week) }
  days_for(program, game.trip_for(week))
    .map(day => dose(day.activity, game.club.gym, journey: day.journey))
}

// How many days there are from today to the Saturday morning of this week or a later one.
pub fn Prospects.days_until(self, week: Week) -> Int { (week - @first) * 7 + friday + 1 }

// The total that's forecast for that morning, in grams.
pub fn Prospects.saturday(self, week: Week) -> Int { @ahead[@days_until(week) - 1].total }

// The field's totals are in whole kilograms. A tie doesn't beat.
pub fn rivals_beaten(field: [Int], forecast: Int) -> Int {
  field.count(total => total < whole_kilos(forecast))
}

// Whether they're going to a meet in this week, and had one in the week before.
pub fn is_back_to_back(game: Game, lifter: Lifter, week: Week) -> Bool {
  if not game.is_going(lifter.person, week) { return false }
  if week > game.week { return game.is_going(lifter.person, week - 1) }
  lifter.log[max(0, lifter.log.size - 7)..].any(entry => entry.activity == :competed)
}
