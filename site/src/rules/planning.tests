import ./coaches { Coach, big_meets, career }
import ./game { Game }
import ./lifter { Lifter }
import ./people { Person }
import ./planning_helpers { adas_plan, adas_season, all_light, build, make_usual_from, runs, taper }
import ./sample_games { play_week }
import ./sample_saves { career_before_wear, opened, reloaded }
import ./week { Trip }

test "later weeks follow this week's plan, unless it's for a meet or they're pencilled" {
  var game = Game(1)
  game.set_plan(:ada, 2, build)
  game.set_plan(:ada, game.week, all_light)
  expect [1, 2, 3].map(week => adas_plan(game, week)) == [all_light, build, all_light]

  game.set_going(:ada, game.week, true)
  expect [0, 1, 3].map(week => adas_plan(game, week)) == [all_light, build, build]
}

test "a pencilled week doesn't become the usual plan by itself, even if it's changed after it comes" {
  var game = Game(1)
  game.set_plan(:ada, game.week, all_light)
  game.set_plan(:ada, 1, taper)
  play_week(edit game)
  expect game.club.lifters[0].plan == taper

  game.set_plan(:ada, game.week, [:heavy; 6])
  expect adas_plan(game, 2) == all_light
  play_week(edit game)
  expect game.club.lifters[0].plan == all_light
}

test "a week that's rubbed out once it has come is an ordinary week again" {
  var game = Game(1)
  game.set_plan(:ada, 1, taper)
  play_week(edit game)
  game.rub_out(:ada, 1)
  expect game.club.lifters[0].plan == build

  game.set_plan(:ada, game.week, all_light)
  game.rub_out(:ada, 1)
  expect adas_plan(game, 1) == all_light and adas_plan(game, 2) == all_light
}

test "a meet week that's made usual keeps all six days, and later changes to it aren't kept" {
  var game = Game(1)
  game.set_going(:ada, game.week, true)
  game.set_plan(:ada, game.week, all_light)
  game.make_usual(:ada, 0)
  game.set_plan(:ada, game.week, taper)
  expect adas_plan(game, 0) == taper and adas_plan(game, 1) == all_light
  play_week(edit game)
  expect game.club.lifters.map(it => it.plan) == [all_light, build, build]
}

test "a pencilled week that's made usual once it has come is an ordinary week again" {
  var game = Game(1)
  game.set_plan(:ada, 1, all_light)
  game.set_plan(:ada, 3, taper)
  play_week(edit game)
  game.make_usual(:ada, 1)
  expect [1, 2, 3].map(week => adas_plan(game, week)) == [all_light, all_light, taper]
  game.set_plan(:ada, game.week, build)
  expect [1, 2, 3].map(week => adas_plan(game, week)) == [build, build, taper]
}

test "a later week that's made usual changes no week before it, even when Usual is pressed there" {
  var game = Game(1)
  for week in [2, 8] { game.set_plan(:ada, week, taper) }
  make_usual_from(edit game, 5, all_light)
  expect adas_season(game)
    == runs([(build, 2), (taper, 1), (build, 2), (all_light, 3), (taper, 1), (all_light, 3)])
  expect game.weeks_left().filter(it => game.is_pencilled(game.club.lifters[0], it)) == [2, 8]

  game.set_plan(:ada, 5, taper)
  for week in [2, 5, 8] { game.rub_out(:ada, week) }
  expect adas_season(game) == runs([(build, 5), (all_light, 7)])
}

test "the plan that was made usual last has every week from its own" {
  var game = Game(1)
  make_usual_from(edit game, 3, all_light)
  make_usual_from(edit game, 8, taper)
  expect adas_season(game) == runs([(build, 3), (all_light, 5), (taper, 4)])
  make_usual_from(edit game, 6, build)
  expect adas_season(game) == runs([(build, 3), (all_light, 3), (build, 6)])

  game.set_going(:ada, game.week, true)
  game.make_usual(:ada, 0)
  expect adas_season(game) == runs([(build, 12)])
}

test "a plan that's made usual lasts through weeks at home, meets, reloads and new seasons" {
  var game = Game(1)
  make_usual_from(edit game, each(1, 5, 11), all_light)
  shown = adas_season(game) + runs([(all_light, 24)])
  for week in 0..36 {
    game.start_season()
    expect game.club.lifters[0].plan == shown[week]
    if calendar.meet_in(week) is some(meet) and meet.fee == 0 {
      game.set_going(:ada, game.week, true)
      game.set_plan(:ada, game.week, taper)
    }

    game = reloaded(game)
    play_week(edit game)
  }
}

test "a change at home is the usual plan until the first week that was made usual" {
  var game = Game(1)
  make_usual_from(edit game, 5, all_light)
  game.set_plan(:ada, game.week, build)
  expect adas_season(game) == runs([(build, 5), (all_light, 7)])
  game.set_plan(:ada, game.week, taper)
  expect adas_season(game) == runs([(taper, 5), (all_light, 7)])

  var at_home = copy game
  play_week(edit at_home)
  expect adas_season(at_home) == runs([(taper, 4), (all_light, 7)])

  game.set_going(:ada, game.week, true)
  play_week(edit game)
  expect adas_season(game) == runs([(build, 4), (all_light, 7)])
}

test "a plan whose week has come is replaced only as far as the next, even if they're the same" {
  var game = Game(1)
  for week in [1, 8] { make_usual_from(edit game, week, all_light) }
  play_week(edit game)
  game.set_plan(:ada, game.week, taper)
  expect adas_season(game) == runs([(taper, 7), (all_light, 4)])
}

test "a plan that's made usual outlasts a withdrawal, and a pencilled week that's rubbed out" {
  var game = Game(1)
  game.set_going(:ada, game.week, true)
  game.set_plan(:ada, 1, taper)
  make_usual_from(edit game, 5, all_light)
  game.set_going(:ada, game.week, false)
  play_week(edit game)
  game.set_plan(:ada, game.week, [:heavy; 6])
  game.rub_out(:ada, 1)
  expect adas_season(game) == runs([(build, 4), (all_light, 7)])
}

test "a week that's withdrawn from is pencilled only if it was, or if it isn't the usual plan" {
  (was_pencilled, plan) = (each(true, false), each(build, taper))
  var game = Game(1)
  if was_pencilled { game.set_plan(:ada, 2, all_light) }
  game.set_going(:ada, 2, true)
  for _ in 0..2 { play_week(edit game) }
  game.set_plan(:ada, game.week, plan)
  game.set_going(:ada, game.week, false)
  expect game.club.lifters[0].is_pencilled == (was_pencilled or plan == taper)
  expect adas_season(game) == runs([(plan, 1), (build, 9)])
}

test "withdrawing someone who isn't entered does nothing" {
  var game = Game(1)
  game.set_plan(:ada, game.week, taper)
  before = game
  game.set_going(:ada, game.week, false)
  expect game == before
}

test "a withdrawal from the Nationals leaves next season's plan alone" {
  var game = Game(1)
  for _ in 0..11 { play_week(edit game) }
  game.set_going(:ada, game.week, true)
  game.set_plan(:ada, game.week, taper)
  game.set_going(:ada, game.week, false)
  play_week(edit game)
  game.start_season()
  expect adas_season(game) == runs([(build, 12)])
}

test "only a pencilled week or this week's meet can be made usual, and neither during a meet" {
  var game = Game(1)
  game.set_plan(:ada, game.week, all_light)
  game.set_going(:ada, 2, true)
  game.set_going(:mei, game.week, true)
  game.set_plan(:mei, game.week, taper)
  game.set_plan(:mei, 2, taper)
  (person, week) = each<(Person, Int)>((:ada, 0), (:ada, 2), (:mei, 1), (:mei, 14), (:tomas, 0))
  before = game
  game.make_usual(person, week)
  expect game == before

  expect game.train()
  at_the_meet = game
  for offered in [0, 2] { game.make_usual(:mei, offered) }
  expect game == at_the_meet
}

test "rubbing out a later week leaves no trace" {
  var game = Game(1)
  game.set_plan(:ada, 11, taper)
  expect game != Game(1)
  game.rub_out(:ada, 11)
  expect game == Game(1)
}

test "a move for this week changes it at once, and pencils or books nothing" {
  var game = Game(1)
  game.set_plan(:ada, 0, taper)
  game.set_going(:mei, 0, true)
  game.set_travel(0, :hotel)
  ada = game.club.lifters[0]
  expect ada.plan == taper and not ada.is_pencilled and ada.pencilled.is_empty()
  expect game.trip == Trip { meet: :church_hall, party: [:mei], travel: :hotel }
  expect game.later_trips.is_empty()
}

test "only the club's lifters can be planned for, and only in what's left of this season" {
  var game = Game(1)
  play_week(edit game)
  before = game
  (person, week) = each<(Person, Int)>((:ada, 0), (:ada, 12), (:tomas, 1), (:tomas, 5), (:pip, 5))
  game.set_plan(person, week, taper)
  game.set_going(person, week, true)
  expect game == before
}

test "only this season's meets can be booked, and nothing is planned during a meet" {
  var game = Game(1)
  game.set_going(:ada, 1, true)
  for week in [1, 14] { game.set_travel(week, :hotel) }
  expect game == Game(1)

  game.set_plan(:ada, 2, taper)
  game.set_going(:ada, game.week, true)
  expect game.train()
  before = game
  game.set_plan(:mei, 2, taper)
  game.rub_out(:ada, 2)
  game.set_going(:ada, 2, true)
  game.set_travel(2, :hotel)
  expect game == before
}

test "a booking is an entry when its week comes, even if the club can't pay" {
  var game = Game(1)
  for person in people.founders { game.set_going(person, 2, true) }
  expect game.trip_for(2)?.travel == :van
  game.set_travel(2, :hotel)
  for _ in 0..2 { play_week(edit game) }
  expect game.trip == Trip { meet: :dockyard, party: people.founders, travel: :hotel }
  expect game.club.books.cash() == 120 and not game.train()

  game.set_travel(game.week, :van)
  play_week(edit game)
  expect game.trip == Trip { meet: :market }
}

test "a fourth lifter can't be booked until one is withdrawn" {
  var game = career(1, 9, Coach { meets: big_meets })
  for lifter in copy game.club.lifters { game.set_going(lifter.person, 11, true) }
  expect game.trip_for(11)?.party == [:ada, :bruno, :mei]
  game.set_going(:bruno, 11, false)
  game.set_going(:tomas, 11, true)
  expect game.trip_for(11)?.party == [:ada, :mei, :tomas]
}

fn has_nothing_planned(game: Game, lifters: [Lifter]) -> Bool {
  for week in game.week..=calendar.last_week_of_season(game.week) {
    if lifters.any(it => game.is_pencilled(it, week) or game.is_going(it.person, week)) {
      return false
    }
  }

  true
}

test "a new season starts with the usual plan, and nothing planned ahead" {
  var game = Game(1)
  game.set_plan(:ada, game.week, all_light)
  game.set_plan(:ada, 11, taper)
  game.set_going(:ada, 11, each(true, false))
  game.set_travel(11, :train)
  expect not has_nothing_planned(game, game.club.lifters)
  for _ in 0..12 { play_week(edit game) }
  game.start_season()
  expect game.club.lifters[0].plan == all_light and has_nothing_planned(game, game.club.lifters)
  expect game.trip_for(23) == Trip { meet: :nationals }
}

test "a recruit starts with nothing planned ahead" {
  var game = career(1, 6, Coach { meets: big_meets, invests: false })
  game.set_plan(:tomas, 11, taper)
  game.set_going(:tomas, 11, true)
  expect game.sign(:tomas) and has_nothing_planned(game, game.club.lifters[3..])
}

test "a career that was saved before Season opens with nothing planned ahead" {
  game = opened(career_before_wear)
  expect has_nothing_planned(game, game.club.lifters)
}
