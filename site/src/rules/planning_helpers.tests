// Shared by the tests that plan Ada's season, or read it from an older save.
import ./game { Game }
import ./training { Plan, Template }

pub const build = Template.build.plan
pub const taper = Template.taper.plan
pub const all_light: Plan = [:light; 6]

pub fn adas_plan(game: Game, week: Int) -> Plan { game.plan_for(game.club.lifters[0], week) }

pub fn adas_season(game: Game) -> List<Plan> {
  game.weeks_left().map(week => adas_plan(game, week))
}

// Each plan, for so many weeks in a row.
pub fn runs(lengths: [(Plan, Int)]) -> List<Plan> {
  lengths.flat_map(((plan, weeks)) => List.filled(weeks, plan))
}

pub fn make_usual_from(edit game: Game, week: Int, plan: Plan) {
  game.set_plan(:ada, week, plan)
  game.make_usual(:ada, week)
}
