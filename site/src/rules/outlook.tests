import ./calendar { Meet, Travel }
import ./coaches { Coach, big_meets, career }
import ./logbook { Entry }
import ./sample_games { play_week }

test "with the true rates, the forecast allows for equipment and the journey" {
  var game = career(10, 34, Coach { meets: big_meets, studies: true })
  game.set_going(:ada, game.week, true)
  game.set_travel(game.week, each(Travel.van, Travel.hotel))
  game.set_guess(:ada, game.club.lifters[0].rates)
  forecast = outlook(game, game.club.lifters[0]).saturday().total

  expect game.train()
  expect (forecast - game.club.lifters[0].ability()).abs() < 600
}

test "with the true rates, the line foretells what a meet costs, and then follows the dots" {
  coach = Coach { meets: Meet.all, invests: false }
  var game = career(u32(each(0..13)), each(0, 3, 10), coach)
  game.set_going(:ada, game.week, true)
  game.set_guess(:ada, game.club.lifters[0].rates)
  forecast = outlook(game, game.club.lifters[0]).sketch.ahead

  play_week(edit game)
  game.set_plan(:ada, game.week, [:rest; 6])
  expect game.train()
  drawn = outlook(game, game.club.lifters[0]).sketch
  expect follows(forecast, drawn.entries[drawn.entries.size - 14..])
  expect follows(drawn.past, drawn.entries)
}

// Whether every reading is within 2% of the line.
fn follows(line: [Morning], entries: [Entry]) -> Bool {
  for day, entry in entries {
    if (entry.reading - line[day].total).abs() * 100 > line[day].total * 2 { return false }
  }

  true
}
