// What the notebook expects of a lifter, from the coach's guess and the weeks as they're planned
// now.
import ./body { Dose }
import ./calendar { Week }
import ./game { Game }
import ./lifter { Lifter }
import ./notebook { Morning, Sketch, days_to_saturday, sketch, the_line_looks_no_further }
import ./training { Program, dose }
import ./week { Day, days_for, planned_day }

// `days` start on this week's Monday. `doses` and `sketch.ahead` have an item for each of them.
pub data Forecast { this_week: Week, days: List<Day>, doses: List<Dose>, sketch: Sketch }

// Runs through this week, and then through a week of rest, to show the peak.
pub fn week_forecast(game: Game, lifter: Lifter) -> Forecast {
  rest = List.filled(7, Day { activity: :trained(:rest) })
  forecast(game, lifter, days_in(game, lifter, game.week) + rest)
}

// Runs to the season's last Sunday.
pub fn season_forecast(game: Game, lifter: Lifter) -> Forecast {
  claim result.doses.size == (12 - game.week % 12) * 7
  claim every day, given in result.doses {
    given == dose_on(game, lifter, game.week + day / 7, day % 7)
  }

  forecast(game, lifter, days_left(game, lifter))
}

fn days_left(game: Game, lifter: Lifter) -> List<Day> {
  var days = List<Day>()
  for week in game.weeks_left() { days.append(days_in(game, lifter, week)) }
  days
}

fn days_in(game: Game, lifter: Lifter, week: Week) -> List<Day> {
  days_for(
    Program { person: lifter.person, plan: game.plan_for(lifter, week) },
    game.trip_for(week),
  )
}

fn forecast(game: Game, lifter: Lifter, take days: List<Day>) -> Forecast {
  doses = days.map(day => dose(day.activity, game.club.gym, journey: day.journey))
  drawn = sketch(lifter.guess, lifter.log, planned: doses)
  Forecast { this_week: game.week, days, doses, sketch: drawn }
}

// The forecast is given just the days that would be played, with the equipment that's owned now.
spec fn dose_on(game: Game, lifter: Lifter, week: Week, weekday: Int) -> Dose {
  program = Program { person: lifter.person, plan: game.plan_for(lifter, week) }
  day = planned_day(program, game.trip_for(week), weekday)
  dose(day.activity, game.club.gym, journey: day.journey)
}

pub fn Forecast.today(self) -> Morning {
  @sketch.past.last() else panic("every lifter arrives with a log")
}

// How many days there are from today to the Saturday morning of this week or a later one.
pub fn Forecast.days_until(self, week: Week) -> Int { days_to_saturday(week - @this_week) }

pub fn Forecast.saturday(self, week: Week) -> Morning {
  @sketch.saturday(weeks_ahead: week - @this_week)
}

// The forecast is the same whatever the true rates and the seed are, so it can't give them away.
pub proof fn forecast_cannot_peek(game: Game, lifter: Lifter, other_game: Game, other: Lifter) {
  require game.trip == other_game.trip and game.club.gym == other_game.club.gym
  require lifter.person == other.person and lifter.plan == other.plan
  require lifter.log == other.log and lifter.guess == other.guess

  spec (one, two) = (week_forecast(game, lifter), week_forecast(other_game, other))
  claim one.days == two.days and one.doses == two.doses and one.sketch == two.sketch
}

// A morning's forecast depends only on the lifter's log, the coach's guess, the equipment, and
// what's planned up to that week. So it gives away neither the true rates nor the seed, and
// planning a later week can't change it.
pub proof fn forecast_looks_no_further(
  game: Game,
  lifter: Lifter,
  other_game: Game,
  other: Lifter,
  day: Int,
) {
  require game.week == other_game.week and game.club.gym == other_game.club.gym
  require lifter.person == other.person and lifter.log == other.log and lifter.guess == other.guess
  require 0 <= day < (12 - game.week % 12) * 7
  require every week: Week {
    not game.week <= week <= game.week + day / 7
      or (game.trip_for(week) == other_game.trip_for(week)
        and game.plan_for(lifter, week) == other_game.plan_for(other, week))
  }

  claim if season_forecast(game, lifter) returns one
      and season_forecast(other_game, other) returns two {
    one.sketch.past == two.sketch.past and one.sketch.ahead[day] == two.sketch.ahead[day]
  }

  if season_forecast(game, lifter) returns one and season_forecast(other_game, other) returns two {
    the_line_looks_no_further(lifter.guess, lifter.log, one.doses, two.doses, day)
  }
}
