// What the notebook expects from the rest of a lifter's season, as it's planned now.
import ./body { Dose, whole_kilos }
import ./calendar { Week }
import ./game { Game }
import ./lifter { Lifter }
import ./notebook { Morning, sketch, the_line_looks_no_further }
import ./training { Program, dose, friday }
import ./week { days_for, planned_day }

// `ahead` has the morning after each day, from this week's Monday to the season's last Sunday.
pub data Prospects { first: Week, today: Morning, ahead: List<Morning> }

pub fn prospects(game: Game, lifter: Lifter) -> Prospects {
  drawn = sketch(lifter.guess, lifter.log, planned: doses_ahead(game, lifter))
  today = drawn.past.last() else panic("every lifter arrives with a log")
  Prospects { first: game.week, today, ahead: drawn.ahead }
}

fn doses_ahead(game: Game, lifter: Lifter) -> List<Dose> {
  claim result.size == (12 - game.week % 12) * 7
  claim every day, given in result { given == dose_on(game, lifter, game.week + day / 7, day % 7) }

  var doses = List<Dose>()
  for week in game.weeks_left() {
    program = Program { person: lifter.person, plan: game.plan_for(lifter, week) }
    days = days_for(program, game.trip_for(week))
    doses.append(days.map(day => dose(day.activity, game.club.gym, journey: day.journey)))
  }

  doses
}

// The forecast is given just the days that would be played, with the equipment that's owned now.
spec fn dose_on(game: Game, lifter: Lifter, week: Week, weekday: Int) -> Dose {
  program = Program { person: lifter.person, plan: game.plan_for(lifter, week) }
  day = planned_day(program, game.trip_for(week), weekday)
  dose(day.activity, game.club.gym, journey: day.journey)
}

// How many days there are from today to the Saturday morning of this week or a later one.
pub fn Prospects.days_until(self, week: Week) -> Int { (week - @first) * 7 + friday + 1 }

// The total that's forecast for that morning, in grams.
pub fn Prospects.saturday(self, week: Week) -> Int { @ahead[@days_until(week) - 1].total }

// The field's totals are in whole kilograms. A tie doesn't beat.
pub fn rivals_beaten(field: [Int], forecast: Int) -> Int {
  field.count(total => total < whole_kilos(forecast))
}

// Whether they're going to a meet in this week, and had one in the week before.
pub fn is_back_to_back(game: Game, lifter: Lifter, week: Week) -> Bool {
  if not game.is_going(lifter.person, week) { return false }
  if week > game.week { return game.is_going(lifter.person, week - 1) }
  lifter.log[max(0, lifter.log.size - 7)..].any(entry => entry.activity == :competed)
}

// A morning's forecast depends only on the lifter's log, the coach's guess, the equipment, and
// what's planned up to that week. So it gives away neither the true rates nor the seed, and
// planning a later week can't change it.
pub proof fn forecast_looks_no_further(
  game: Game,
  lifter: Lifter,
  other_game: Game,
  other: Lifter,
  day: Int,
) {
  require game.week == other_game.week and game.club.gym == other_game.club.gym
  require lifter.person == other.person and lifter.log == other.log and lifter.guess == other.guess
  require 0 <= day < (12 - game.week % 12) * 7
  require every week: Week {
    not game.week <= week <= game.week + day / 7
      or (game.trip_for(week) == other_game.trip_for(week)
        and game.plan_for(lifter, week) == other_game.plan_for(other, week))
  }

  claim if prospects(game, lifter) returns one and prospects(other_game, other) returns two {
    one.today == two.today and one.ahead[day] == two.ahead[day]
  }

  if doses_ahead(game, lifter) returns doses
      and doses_ahead(other_game, other) returns other_doses {
    the_line_looks_no_further(lifter.guess, lifter.log, doses, other_doses, day)
  }
}
