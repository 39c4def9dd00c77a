// Games and scoreboards that the tests share. coaches.tests plays whole careers.
import ./chance { Seed }
import ./game { Game }
import ./people { Person }
import ./scoreboard { Scoreboard }
import ./training { Template }

pub fn at_the_church_hall(party: [Person], seed: Seed = 1) -> Game {
  var game = Game(seed)
  for person in party {
    game.set_entered(person, true)
    game.set_plan(person, Template.taper.plan)
  }

  expect game.train()
  game
}

// Records attempts in turn. A negative weight is a miss.
pub fn board_after(field: [Person], weights: [Int]) -> Scoreboard {
  var board = Scoreboard(field)
  for weight in weights {
    expect board.record(weight.abs(), if weight > 0 { :firm } else { :near_miss })
  }

  board
}
