import ./calendar { Travel }
import ./careers { Coach, big_meets, career }

test "with the true rates, the forecast allows for equipment and the journey" {
  var game = career(10, 34, Coach { meets: big_meets, studies: true })
  game.set_entered(:ada, true)
  game.set_travel(each(Travel.van, Travel.hotel))
  game.set_guess(:ada, game.club.lifters[0].rates)
  forecast = outlook(game, game.club.lifters[0]).saturday().total

  expect game.train()
  expect (forecast - game.club.lifters[0].ability()).abs() < 600
}
