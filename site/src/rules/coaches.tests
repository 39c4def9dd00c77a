// Simple coaches, who play a career for the tests that need one under way.
import ./calendar { Meet, Travel }
import ./chance { Seed }
import ./game { Game }
import ./gear { Gear }
import ./lifter { Lifter }
import ./notebook { best_fit, sketch }
import ./sample_games { is_short, play_week }
import ./training { Plan, Session, Template, dose }

// A coach who studies fits each log, and uses the forecast to choose between plans. One who doesn't
// keeps everyone on the routine, and presses Taper for the meets in `tapers_for`.
pub data Coach {
  meets: List<Meet>,
  routine: Plan = Template.build.plan,
  tapers_for: List<Meet> = Meet.all,
  travel: Travel = :van,
  invests: Bool = true,
  studies: Bool = false,
}

pub const nobody_goes = Coach { meets: [], invests: false }

pub const big_meets: List<Meet> = [:church_hall, :dockyard, :regionals, :seaside, :nationals]

pub const all_solid: Plan = [:solid; 6]

const routines: List<Plan> = [
  Template.build.plan,
  all_solid,
  [:heavy, :solid, :heavy, :solid, :heavy, :solid],
  [:solid, :light, :solid, :light, :solid, :solid],
]

const tapers: List<Plan> = [
  Template.taper.plan,
  [:rest; 6],
  [:light, :rest, :rest, :massage, :massage, :rest],
]

// The plan that the notebook says will leave them strongest on Saturday.
fn best_taper(game: Game, lifter: Lifter) -> Plan {
  tapers.max_by(plan => {
    doses = plan[..5].map(session => dose(:trained(session), game.club.gym))
    sketch(lifter.guess, lifter.log, planned: doses).ahead[4].total
  }) else panic("there are tapers")
}

// The plan that it says will leave them strongest after a month of it and a week off.
fn best_routine(game: Game, lifter: Lifter) -> Plan {
  routines.max_by(plan => {
    week = plan[..] + [Session.rest]
    sessions = week + week + week + week + List.filled(7, Session.rest)
    doses = sessions.map(session => dose(:trained(session), game.club.gym))
    sketch(lifter.guess, lifter.log, planned: doses).ahead[34].total
  }) else panic("there are routines")
}

fn invest(edit game: Game) {
  if game.club.next_recruit() is some(recruit) { _ = game.sign(recruit.person) }
  for gear in Gear.all {
    if game.club.books.cash() >= gear.price + 180 { _ = game.buy(gear) }
  }
}

fn study(edit game: Game) {
  for lifter in copy game.club.lifters {
    if game.week % 12 == 0 { game.set_guess(lifter.person, best_fit(lifter.log)) }
  }

  for lifter in copy game.club.lifters {
    game.set_plan(lifter.person, game.week, best_routine(game, lifter))
  }
}

// Sends the three strongest, or as many as the club can pay for.
fn enter(edit game: Game, coach: Coach, meet: Meet) {
  game.set_travel(game.week, coach.travel)
  strongest = game.club.lifters.sorted_by(lifter => -lifter.reading())
  for lifter in strongest[..3] {
    game.set_going(lifter.person, game.week, true)
    if coach.tapers_for.has(meet) {
      taper = if coach.studies { best_taper(game, lifter) } else { Template.taper.plan }
      game.set_plan(lifter.person, game.week, taper)
    }

    if is_short(game) {
      game.set_going(lifter.person, game.week, false)
      game.set_plan(lifter.person, game.week, lifter.plan)
    }
  }
}

pub fn career(seed: Seed, weeks: Int, coach: Coach) -> Game {
  var game = Game(seed)
  play(edit game, weeks, coach)
  game
}

pub fn play(edit game: Game, weeks: Int, coach: Coach) {
  for _ in 0..weeks {
    game.start_season()
    if coach.invests { invest(edit game) }
    for lifter in copy game.club.lifters { game.set_plan(lifter.person, game.week, coach.routine) }
    if coach.studies { study(edit game) }
    if game.trip is some(trip) and coach.meets.has(trip.meet) { enter(edit game, coach, trip.meet) }
    play_week(edit game)
  }
}
