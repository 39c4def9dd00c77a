import ./advice
import ./sample_games { at_the_church_hall, finish_meet, lift_until, play_week, skip_to }
import ./sample_saves { reloaded }
import ./training { Template }

fn Game.turn(self) -> Int { @board()?.turn() else panic("there's no meet") }

test "a week with nobody entered goes straight on to the next" {
  var game = Game(1)
  expect game.train()
  expect game.week == 1 and game.phase == :planning and game.trip is none
  expect game.club.lifters.all(lifter => lifter.log.size == 28)
}

test "a meet is paid once, when it's over, and then the usual plan comes back" {
  var game = at_the_church_hall([:ada, :bruno, :mei])
  game.collect()
  expect game.week == 0

  finish_meet(edit game)
  game.collect()
  expect game.week == 1 and game.club.books.placings.size == 3
  expect game.club.lifters.all(lifter => lifter.log[26].activity == :competed)
  expect game.club.lifters.all(lifter => lifter.plan == Template.build.plan)
}

test "the coach calls weights only for the club's own lifters" {
  var game = at_the_church_hall([:bruno])
  game.call(20)
  expect game.turn() == 0

  lift_until(edit game, :bruno)
  before = game.turn()
  game.call(20)
  expect game.turn() == before + 1
}

test "nothing can be planned or bought during a meet" {
  var game = at_the_church_hall([:ada])
  before = game
  game.set_plan(:mei, game.week, [:massage; 6])
  game.set_going(:mei, game.week, true)
  game.set_travel(game.week, :hotel)
  expect not game.buy(:laptop) and not game.train() and game == before
}

test "a week that can't be paid for isn't trained" {
  var game = Game(1)
  game.set_plan(:ada, game.week, [:massage; 6])
  game.set_plan(:mei, game.week, [:massage; 6])
  expect game.bill().total() == 144 and not game.train()
}

test "a career is three seasons of twelve weeks" {
  var game = Game(1)
  skip_to(edit game, 35)
  expect not game.is_over() and game.train() and game.is_over()
  game.start_season()
  expect game.week == 35 and not game.train()
}

type Move =
  | plan(u8, Template)
  | enter(u8)
  | travel(Travel)
  | buy(Gear)
  | sign
  | train
  | call(u8)
  | let_lift
  | finish_meet
  | reload

fn Game.make(edit self, move: Move) {
  match move {
    :plan(who, template) => @set_plan(Person.all[Int(who) % 8], @week, template.plan)
    :enter(who) => @set_going(Person.all[Int(who) % 8], @week, true)
    :travel(travel) => @set_travel(@week, travel)
    :buy(gear) => _ = @buy(gear)
    :sign => _ = @sign(:tomas)
    :train => _ = @train()
    :call(kilos) => @call(20 + Int(kilos))
    :let_lift => @let_lift()
    :finish_meet => {
      finish_meet(edit self)
      @start_season()
    }
    :reload => self = reloaded(self)
  }
}

test "the same seed and moves give the same game, with or without reloads" (
  seed: Seed,
  moves: List<Move>,
) {
  var straight = Game(seed), interrupted = Game(seed)
  for move in moves {
    if move != :reload { straight.make(move) }
    interrupted.make(move)
  }

  expect straight == interrupted
}

// Ada's card from a meet at which the coach picks each weight from her card and her warm-up.
fn ada_calling(seed: Seed, week: Week, pick: fn(Card, Grams) -> Kilos) -> Card {
  var game = Game(seed)
  skip_to(edit game, week)
  game.set_going(:ada, game.week, true)
  expect game.train()
  while game.board()?.next_up() is some(card) {
    warm_up = share(game.warm_up(:ada), :ada, card.lift())
    if card.person == :ada { game.call(pick(card, warm_up)) } else { game.let_lift() }
  }

  game.board()?.cards.first_where(card => card.person == :ada) else panic("she was entered")
}

test "in a real meet, the three heaviest Safe weights all go up" (seed: Seed) {
  card = ada_calling(seed, each(0, 10), (card, warm_up) => {
    advice.choices(card, warm_up).cautious(warm_up) - 2 + card.series(card.lift()).attempts.size
  })

  expect card.attempts_taken() == 6
  expect (card.snatch.attempts + card.jerk.attempts).all(attempt => attempt.outcome.is_good)
}

test "in a real meet, a weight that's Out of reach never goes up" (seed: Seed) {
  expect ada_calling(seed, each(0, 10), (_, warm_up) => warm_up * 1031 / 1_000_000 + 1).is_out()
}

test "a second try at a weight has luck of its own" {
  cards = List.filled_by(20, seed => {
    ada_calling(u32(seed), 0, (card, warm_up) => max(card.least(), warm_up / 1000 + 1))
  })

  expect cards.any(card => not card.snatch.attempts[0].outcome.is_good and card.snatch.best() > 0)
}

test "a plan of the coach's own carries over, and comes back after a meet" {
  var game = Game(1)
  game.set_plan(:ada, game.week, [:solid; 6])
  skip_to(edit game, 2)
  expect game.club.lifters[0].plan == [:solid; 6]

  game.set_plan(:ada, game.week, Template.taper.plan)
  game.set_going(:ada, game.week, true)
  play_week(edit game)
  expect game.club.lifters[0].plan == [:solid; 6]
}
