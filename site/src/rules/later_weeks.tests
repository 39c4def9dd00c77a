import ./game { Game }
import ./people { Person }
import ./training { Plan, Template }

const build = Template.build.plan
const taper = Template.taper.plan
const all_light: Plan = [:light; 6]

fn adas_plan(game: Game, week: Int) -> Plan { game.plan_for(game.club.lifters[0], week) }

fn play_week(edit game: Game) {
  expect game.train()
  game.let_finish()
  game.collect()
}

test "later weeks follow this week's plan, unless it's for a meet or they're pencilled" {
  var game = Game(1)
  game.pencil(:ada, 2, build)
  game.set_plan(:ada, all_light)
  expect [1, 2, 3].map(week => adas_plan(game, week)) == [all_light, build, all_light]

  game.set_entered(:ada, true)
  expect [0, 1, 3].map(week => adas_plan(game, week)) == [all_light, build, build]
}

test "a pencilled week never becomes the usual plan, even if it's changed after it comes" {
  var game = Game(1)
  game.set_plan(:ada, all_light)
  game.pencil(:ada, 1, taper)
  play_week(edit game)
  expect game.club.lifters[0].plan == taper

  game.set_plan(:ada, [:heavy; 6])
  expect adas_plan(game, 2) == all_light
  play_week(edit game)
  expect game.club.lifters[0].plan == all_light
}

test "a week that's rubbed out once it has come is an ordinary week again" {
  var game = Game(1)
  game.pencil(:ada, 1, taper)
  play_week(edit game)
  game.rub_out(:ada, 1)
  expect game.club.lifters[0].plan == build

  game.set_plan(:ada, all_light)
  game.rub_out(:ada, 1)
  expect adas_plan(game, 1) == all_light and adas_plan(game, 2) == all_light
}

test "rubbing out a later week leaves no trace" {
  var game = Game(1)
  game.pencil(:ada, 11, taper)
  expect game != Game(1)
  game.rub_out(:ada, 11)
  expect game == Game(1)
}

test "only the club's lifters' later weeks in this season can be pencilled" {
  var game = Game(1)
  play_week(edit game)
  before = game
  (person, week) = each<(Person, Int)>((:ada, 0), (:ada, 1), (:ada, 12), (:tomas, 5), (:pip, 5))
  game.pencil(person, week, taper)
  expect game == before
}
