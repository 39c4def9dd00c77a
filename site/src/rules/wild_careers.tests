// Whole careers by a coach who does anything at all. The proofs say nothing of a move that panics,
// or of a game that's been saved and read back, so these look for both.
import random
import ./calendar { Meet, Travel }
import ./card { Card }
import ./chance { Seed }
import ./game { Game }
import ./gear { Gear }
import ./judging { share }
import ./people { Person }
import ./sample_games { is_short }
import ./sample_saves { career_before_wear, opened, reloaded }
import ./scoreboard { Scoreboard }
import ./training { Plan, Session }

// A saved club's cash is worked out from these. Changing one would change what it has in the bank,
// or leave it in debt and so unreadable.
table purse(meet: Meet) -> [Int; 5] {
  :church_hall => [90, 50, 30, 15, 10]
  :dockyard    => [180, 100, 60, 35, 20]
  :market      => [70, 40, 20, 10, 5]
  :regionals   => [500, 260, 140, 90, 60]
  :brewery     => [200, 110, 60, 35, 20]
  :seaside     => [440, 230, 130, 80, 50]
  :gala        => [100, 55, 30, 15, 10]
  :casino      => [700, 350, 180, 110, 70]
  :nationals   => [2000, 1000, 550, 320, 180]
}

test "the prizes are those that saved careers were paid" {
  (meet, place) = (each(Meet.all), each(1..=8))
  expect meet.prize(place) == (purse(meet).get(place - 1) else 0)
}

// Who finished where, worked out from the attempts alone. The best jerk is what completes a total.
fn finishing_order(board: Scoreboard) -> List<Person> {
  var totals = List<(Int, Int, Person)>()
  for card in board.cards {
    made = [card.snatch, card.jerk].filter_map(series => {
      series.attempts.filter(it => it.outcome.is_good).max_by(it => it.kilos)
    })

    [snatch, jerk] = made else continue
    totals.push((snatch.kilos + jerk.kilos, jerk.turn, card.person))
  }

  totals.sorted_by(((total, turn, _)) => (-total, turn)).map(((_, _, person)) => person)
}

fn reload(edit game: Game) {
  read_back = reloaded(game)
  expect read_back == game
  game = read_back
}

fn plan_wildly(edit game: Game, edit rng: random.Rng) {
  _ = game.buy(Gear.all[rng.below(Gear.all.size)])
  for person in Person.all[..8] {
    _ = game.sign(person)
    var plan: Plan = [:heavy; 6]
    for edit session in plan { session = Session.all[rng.below(Session.all.size)] }
    game.set_plan(person, game.week, plan)
    game.set_going(person, game.week, rng.below(3) > 0)
    game.set_plan(person, rng.below(36), plan)
    game.make_usual(person, rng.below(36))
  }

  game.set_travel(game.week, Travel.all[rng.below(Travel.all.size)])
}

// A club can always go on, if it gives up its massages, and then its entries.
fn cut_back(edit game: Game) {
  for person in Person.all {
    if is_short(game) { game.set_plan(person, game.week, [:light; 6]) }
  }

  for person in Person.all {
    if is_short(game) { game.set_going(person, game.week, false) }
  }
}

// Some of the calls are too light to be legal, and some are hopeless.
fn lift_wildly(edit game: Game, edit rng: random.Rng) {
  while game.board()?.next_up() is some(card) {
    warm_up = share(game.warm_up(card.person), card.person, card.lift()) / 1000
    match rng.below(100) {
      0 => reload(edit game)
      1..=3 => game.call(20 + rng.below(400))
      4..=50 => game.call(warm_up - 6 + rng.below(10))
      else => game.let_lift()
    }
  }
}

fn play_out(edit game: Game, edit rng: random.Rng) {
  while not game.is_over() {
    game.start_season()
    plan_wildly(edit game, edit rng)
    cut_back(edit game)
    (trip, week) = (copy game.trip, game.week)
    var cash = game.club.books.cash() - game.bill().total()
    expect game.train()

    lift_wildly(edit game, edit rng)
    if game.board() is some(board) and trip is some(going) {
      for at, person in finishing_order(board) {
        if going.party.has(person) { cash += purse(going.meet).get(at) else 0 }
      }
    }

    game.collect()
    expect game.club.books.cash() == cash
    expect game.week == week + 1 or game.phase == :season_over
  }

  reload(edit game)
}

test "any career can be played to its end, and is paid for the places that its lifts earned" (
  seed: Seed,
) {
  set_time_limit(2m)
  var game = Game(seed), rng = random.new(seed)
  play_out(edit game, edit rng)
  expect game.week == 35 and game.club.lifters[0].log.size == (3 + 36) * 7
  expect game.club.books.winnings() > 0
}

test "a career that an earlier version saved can be played wildly to its end" {
  var game = opened(career_before_wear), rng = random.new(u32(each(0..3)))
  play_out(edit game, edit rng)
  expect game.week == 35 and game.club.lifters[0].log.size == (3 + 36) * 7
}
