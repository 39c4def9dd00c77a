// Whole careers, played by simple coaches, to check that the game rewards what it says it does.
import ./books { Placing }
import ./calendar { Meet }
import ./chance { Seed }
import ./game { Game }
import ./gear { Gear, Gym }
import ./lifter { Lifter }
import ./notebook { best_fit, sketch }
import ./training { Plan, Session, Template, dose }

// A coach who studies fits each log, and uses the forecast to choose between plans. One who doesn't
// keeps to the stock ones.
pub data Coach { meets: List<Meet>, invests: Bool = true, studies: Bool = false }

pub const big_meets: List<Meet> = [:church_hall, :dockyard, :regionals, :seaside, :nationals]

const routines: List<Plan> = [
  Template.build.plan,
  [:solid; 6],
  [:heavy, :solid, :heavy, :solid, :heavy, :solid],
  [:solid, :light, :solid, :light, :solid, :solid],
]

const tapers: List<Plan> = [
  Template.taper.plan,
  [:rest; 6],
  [:light, :rest, :rest, :massage, :massage, :rest],
]

// The plan that the notebook says will leave them strongest on Saturday.
fn best_taper(game: Game, lifter: Lifter) -> Plan {
  tapers.max_by(plan => {
    doses = plan[..5].map(session => dose(:trained(session), game.club.gym))
    sketch(lifter.guess, lifter.log, planned: doses).ahead[4].total
  }) else panic("there are tapers")
}

// The plan that it says will leave them strongest after a month of it and a week off.
fn best_routine(game: Game, lifter: Lifter) -> Plan {
  routines.max_by(plan => {
    week = plan[..] + [Session.rest]
    sessions = week + week + week + week + List.filled(7, Session.rest)
    doses = sessions.map(session => dose(:trained(session), game.club.gym))
    sketch(lifter.guess, lifter.log, planned: doses).ahead[34].total
  }) else panic("there are routines")
}

fn invest(edit game: Game) {
  if game.club.next_recruit() is some(recruit) { _ = game.sign(recruit.person) }
  for gear in Gear.all {
    if game.club.books.cash() >= gear.price + 180 { _ = game.buy(gear) }
  }
}

fn study(edit game: Game) {
  for lifter in copy game.club.lifters {
    if game.week % 12 == 0 { game.set_guess(lifter.person, best_fit(lifter.log)) }
  }

  for lifter in copy game.club.lifters { game.set_plan(lifter.person, best_routine(game, lifter)) }
}

// Sends the three strongest, or as many as the club can pay for.
fn enter(edit game: Game, coach: Coach) {
  strongest = game.club.lifters.sorted_by(lifter => -lifter.reading())
  for lifter in strongest[..3] {
    game.set_entered(lifter.person, true)
    game.set_plan(
      lifter.person,
      if coach.studies { best_taper(game, lifter) } else { Template.taper.plan },
    )
    if game.bill().total() > game.club.books.cash() {
      game.set_entered(lifter.person, false)
      game.set_plan(lifter.person, lifter.plan)
    }
  }
}

pub fn career(seed: Seed, weeks: Int, coach: Coach) -> Game {
  var game = Game(seed)
  for _ in 0..weeks {
    game.start_season()
    if coach.invests { invest(edit game) }
    if coach.studies { study(edit game) }
    if game.trip is some(trip) and coach.meets.has(trip.meet) { enter(edit game, coach) }
    expect game.train()
    game.let_finish()
    game.collect()
  }

  game
}

fn at_last_nationals(game: Game) -> List<Placing> {
  game.club.books.placings.filter(placing => placing.week == game.week)
}

// Bruno's ability at the first Nationals, after going to these meets and then tapering.
fn bruno_at_nationals(seed: Seed, meets: List<Meet>) -> Int {
  game = career(seed, 11, Coach { meets, invests: false })
  var bruno = copy game.club.lifters[1]
  for session in Template.taper.plan[..5] { bruno.spend_day(:trained(session), Gym {}, seed) }
  bruno.ability()
}

// Thirteen seeds deal out every hand of temperaments.
test "chasing every purse costs at least 5 kg at the Nationals" {
  seed = u32(each(0..13))
  expect bruno_at_nationals(seed, Meet.all) + 5000
    <= bruno_at_nationals(seed, [:church_hall, :dockyard])
}

test "a coach who studies the logs and picks their meets wins the title, and a chaser doesn't" {
  set_time_limit(2m)
  seed = u32(each(0, 4, 9))
  careful = career(seed, 36, Coach { meets: big_meets, studies: true })
  greedy = career(seed, 36, Coach { meets: Meet.all })
  expect at_last_nationals(careful).any(placing => placing.place == 1)
  expect at_last_nationals(greedy).all(placing => placing.place != 1)
}

test "winnings have to be invested for the club to reach the top" {
  hoarder = career(9, 36, Coach { meets: big_meets, invests: false })
  expect at_last_nationals(hoarder).all(placing => (placing.place else 9) > 3)
}
