import ./body { Rates, whole_kilos }
import ./calendar { Meet, Travel }
import ./coaches { Coach, big_meets, career }
import ./logbook { Entry }
import ./people { Person }
import ./rivals { field_totals, rivals_beaten }
import ./sample_games { play_week }
import ./training { Template }

const taper = Template.taper.plan

fn lifter_in(game: Game, person: Person) -> Lifter {
  game.club.lifter(person) else panic("they're in the club")
}

// In kilograms, for each week that's left.
fn forecasts(game: Game, person: Person) -> List<Int> {
  expected = season_forecast(game, lifter_in(game, person))
  game.weeks_left().map(week => whole_kilos(expected.saturday(week).total))
}

fn tapering_for_the_nationals(party: [Person]) -> Game {
  var game = Game(1)
  for person in party {
    game.set_going(person, 11, true)
    game.set_plan(person, 11, taper)
  }

  game
}

test "the forecast goes on through the usual plan, a journey and a taper" {
  var game = Game(1)
  earlier: List<Int> = [185, 187, 191, 194, 197, 200, 203, 205, 208, 210, 212]
  expect forecasts(game, :bruno) == earlier + [214]
  game.set_going(:bruno, 11, true)
  expect forecasts(game, :bruno) == earlier + [211]
  game.set_plan(:bruno, 11, taper)
  expect forecasts(game, :bruno) == earlier + [217]
  game.set_travel(11, :hotel)
  expect forecasts(game, :bruno) == earlier + [220]
}

test "the Casino costs much more at the Nationals than the Gala does" {
  var game = tapering_for_the_nationals([:bruno])
  game.set_going(:bruno, 10, true)
  expect forecasts(game, :bruno)[10..] == [206, 206]
  expect game.weeks_left().filter(week => game.is_back_to_back(lifter_in(game, :bruno), week))
    == [11]

  game.set_going(:bruno, 10, false)
  game.set_going(:bruno, 9, true)
  expect forecasts(game, :bruno)[9..] == [210, 203, 215]
  expect not game.weeks_left().any(week => game.is_back_to_back(lifter_in(game, :bruno), week))
}

test "a second week's taper helps one lifter and hurts another" {
  var game = tapering_for_the_nationals([:bruno, :mei])
  game.set_guess(:bruno, Rates { gain: 2, tiring: 4, recovery: 5 })
  game.set_guess(:mei, Rates { gain: 4, tiring: 2, recovery: 1 })
  expect (forecasts(game, :bruno)[11], forecasts(game, :mei)[11]) == (220, 194)
  for person in [Person.bruno, :mei] { game.set_plan(person, 10, taper) }
  expect (forecasts(game, :bruno)[11], forecasts(game, :mei)[11]) == (218, 197)
}

test "rivals are beaten by whole kilograms, and not by a tie" {
  field = field_totals(:nationals, 11)
  expect field == [245, 235, 225, 217, 211]
  expect [211_499, 211_500, 217_499, 217_500, 245_500].map(it => rivals_beaten(field, it))
    == [0, 1, 1, 2, 5]
}

test "with the true rates, the forecast is within 1% of every Saturday that follows" {
  var game = career(u32(each(0..13)), 12, Coach { meets: big_meets })
  game.start_season()
  game.set_guess(:ada, lifter_in(game, :ada).rates)
  game.set_going(:ada, game.week, true)
  for week in [14, 15, 21, 22, 23] { game.set_going(:ada, week, true) }
  for week in [14, 19, 23] { game.set_plan(:ada, week, taper) }
  game.set_travel(22, :train)
  expected = season_forecast(game, lifter_in(game, :ada))
  expect expected.saturday(12) == week_forecast(game, lifter_in(game, :ada)).saturday(12)

  for week in game.weeks_left() {
    play_week(edit game)
    ada = lifter_in(game, :ada)
    truth = lifter.total_with(:ada, logbook.body_after(ada.rates, ada.log[..ada.log.size - 2]))
    expect (expected.saturday(week).total - truth).abs() * 100 <= truth
  }
}

test "with the true rates, the forecast allows for equipment and the journey" {
  var game = career(10, 34, Coach { meets: big_meets, studies: true })
  game.set_going(:ada, game.week, true)
  game.set_travel(game.week, each(Travel.van, Travel.hotel))
  game.set_guess(:ada, game.club.lifters[0].rates)
  expected = week_forecast(game, game.club.lifters[0]).saturday(game.week).total

  expect game.train()
  expect (expected - game.club.lifters[0].ability()).abs() < 600
}

test "with the true rates, the line foretells what a meet costs, and then follows the dots" {
  coach = Coach { meets: Meet.all, invests: false }
  var game = career(u32(each(0..13)), each(0, 3, 10), coach)
  game.set_going(:ada, game.week, true)
  game.set_guess(:ada, game.club.lifters[0].rates)
  expected = week_forecast(game, game.club.lifters[0]).sketch.ahead

  play_week(edit game)
  game.set_plan(:ada, game.week, [:rest; 6])
  expect game.train()
  drawn = week_forecast(game, game.club.lifters[0]).sketch
  expect follows(expected, drawn.entries[drawn.entries.size - 14..])
  expect follows(drawn.past, drawn.entries)
}

// Whether every reading is within 2% of the line.
fn follows(line: [Morning], entries: [Entry]) -> Bool {
  for day, entry in entries {
    if (entry.reading - line[day].total).abs() * 100 > line[day].total * 2 { return false }
  }

  true
}
