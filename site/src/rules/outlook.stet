// What the notebook expects from a lifter's week, as it's planned now.
import ./body { Dose }
import ./game { Game }
import ./lifter { Lifter }
import ./notebook { Morning, Sketch, sketch }
import ./training { Activity, dose, friday }
import ./week { Day, days_for }

// The sketch runs through the planned week, and then through a week of rest, to show the peak.
pub data Outlook { sketch: Sketch, planned: List<Activity>, doses: List<Dose> }

pub fn outlook(game: Game, lifter: Lifter) -> Outlook {
  week = days_for(lifter.program(), game.trip)
  days = week + List.filled(7, Day { activity: :trained(:rest) })
  doses = days.map(day => dose(day.activity, game.club.gym, journey: day.journey))
  Outlook {
    sketch: sketch(lifter.guess, lifter.log, planned: doses),
    planned: week.map(day => day.activity),
    doses,
  }
}

// That's the morning after Friday's session, and after any journey.
pub fn Outlook.saturday(self) -> Morning { @sketch.ahead[friday] }

// The forecast is the same whatever the true rates and the seed are, so it can't give them away.
pub proof fn forecast_cannot_peek(game: Game, lifter: Lifter, other_game: Game, other: Lifter) {
  require game.trip == other_game.trip and game.club.gym == other_game.club.gym
  require lifter.person == other.person and lifter.plan == other.plan
  require lifter.log == other.log and lifter.guess == other.guess
  claim outlook(game, lifter) == outlook(other_game, other)
}
