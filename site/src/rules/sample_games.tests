// Games and scoreboards that the tests share. coaches.tests plays whole careers.
import ./calendar { Week }
import ./chance { Seed }
import ./game { Game }
import ./people { Person }
import ./scoreboard { Scoreboard }
import ./training { Plan, Template }

pub fn at_the_church_hall(party: [Person]) -> Game {
  var game = Game(1)
  for person in party {
    game.set_going(person, game.week, true)
    game.set_plan(person, game.week, Template.taper.plan)
  }

  expect game.train()
  game
}

// A week's meet, at the moment of the first attempt by its one entrant. Every week before it was
// spent at home.
pub fn opener(
  person: Person,
  seed: Seed = 1,
  week: Week = 0,
  plan: Plan = Template.taper.plan,
) -> Game {
  var game = Game(seed)
  skip_to(edit game, week)
  game.set_going(person, game.week, true)
  game.set_plan(person, game.week, plan)
  expect game.train()
  lift_until(edit game, person)
  game
}

// Stays at home until this week.
pub fn skip_to(edit game: Game, week: Week) {
  while game.week < week {
    expect game.train()
    game.start_season()
  }
}

// It stops early if the club can't pay for the plan's massages.
pub fn after_weeks_of(seed: Seed, person: Person, plan: Plan, weeks: Int) -> Game {
  var game = Game(seed)
  game.set_plan(person, game.week, plan)
  for _ in 0..weeks {
    if not is_short(game) { expect game.train() }
  }

  game
}

pub fn is_short(game: Game) -> Bool { game.bill().total() > game.club.books.cash() }

// Lets the others lift until it's this lifter's turn.
pub fn lift_until(edit game: Game, person: Person) {
  while game.board()?.next_up()?.person != person { game.let_lift() }
}

// Lets everyone pick their own weights, and collects the prizes.
pub fn finish_meet(edit game: Game) {
  game.let_finish()
  game.collect()
}

// Trains the week, and plays out its meet if anyone is entered.
pub fn play_week(edit game: Game) {
  expect game.train()
  finish_meet(edit game)
}

// Records attempts in turn. A negative weight is a miss.
pub fn board_after(field: [Person], weights: [Int]) -> Scoreboard {
  var board = Scoreboard(field)
  for weight in weights {
    expect board.record(weight.abs(), if weight > 0 { :firm } else { :near_miss })
  }

  board
}
