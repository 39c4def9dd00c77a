import ./game { Game }
import ./planning_helpers { adas_season, all_light, build, make_usual_from, runs, taper }
import ./sample_games { play_week }
import ./sample_saves { older_save, opened, reloaded }

fn entries(from: Int, to: Int, plan: Plan, is_replaced: Bool = false) -> List<(Int, Plan, Bool)> {
  List.filled_by(to - from + 1, ahead => (from + ahead, plan, is_replaced))
}

fn reopened(game: Game, saved: [(Int, Plan, Bool)]) -> Game {
  upgraded = opened(older_save(game, saved))
  expect reloaded(upgraded) == upgraded
  upgraded
}

test "an older save has the later weeks that were made usual in it" {
  (week, plan) = (each(1, 5), each(build, all_light))
  var expected = Game(1)
  make_usual_from(edit expected, week, plan)
  make_usual_from(edit expected, 8, taper)
  expect reopened(Game(1), entries(week, 7, plan) + entries(8, 11, taper)) == expected
}

// Ada's usual plan is six Light days, in the sixth week.
fn on_light_days() -> Game {
  var game = Game(1)
  game.set_plan(:ada, game.week, all_light)
  for _ in 0..5 { play_week(edit game) }
  game
}

test "in an older save, a plan whose week has come can be replaced like any other" {
  var game = reopened(on_light_days(), entries(6, 8, all_light) + entries(9, 11, taper))
  game.set_plan(:ada, game.week, build)
  expect adas_season(game) == runs([(build, 4), (taper, 3)])
}

test "in an older save, a replaced plan whose week has come stays so, unless it was made usual again" {
  var game = on_light_days()
  game.set_plan(:ada, game.week, build)
  replaced = entries(6, 11, all_light, is_replaced: true)
  expect adas_season(reopened(game, replaced)) == runs([(build, 7)])

  from = each(6, 9)
  expect adas_season(reopened(game, replaced[..from - 6] + entries(from, 11, all_light)))
    == runs([(build, from - 5), (all_light, 12 - from)])
}

test "in an older save, a plan that was replaced before its own week had come is back" {
  var game = Game(1)
  game.set_plan(:ada, game.week, taper)
  expect adas_season(reopened(game, entries(5, 11, all_light, is_replaced: true)))
    == runs([(taper, 5), (all_light, 7)])
}

test "an older save's entries are read by their weeks, in whichever order they were written" {
  expect adas_season(reopened(Game(1), entries(8, 11, taper) + entries(3, 7, all_light)))
    == runs([(build, 3), (all_light, 5), (taper, 4)])
}
