// Whole careers, played by simple coaches, to check that the game rewards what it says it does.
import ./books { Placing }
import ./calendar { Meet, Travel, Week, meet_in }
import ./chance { Seed }
import ./game { Game }
import ./gear { Gear, Gym }
import ./lifter { Lifter }
import ./notebook { best_fit, sketch }
import ./training { Plan, Session, Template, dose, saturday }
import ./week { Trip, days_for }

// A coach who studies fits each log, and uses the forecast to choose between plans. One who doesn't
// keeps everyone on the routine, and presses Taper for the meets in `tapers_for`.
pub data Coach {
  meets: List<Meet>,
  routine: Plan = Template.build.plan,
  tapers_for: List<Meet> = Meet.all,
  travel: Travel = :van,
  invests: Bool = true,
  studies: Bool = false,
}

pub const big_meets: List<Meet> = [:church_hall, :dockyard, :regionals, :seaside, :nationals]

const all_solid: Plan = [:solid; 6]

const routines: List<Plan> = [
  Template.build.plan,
  all_solid,
  [:heavy, :solid, :heavy, :solid, :heavy, :solid],
  [:solid, :light, :solid, :light, :solid, :solid],
]

const tapers: List<Plan> = [
  Template.taper.plan,
  [:rest; 6],
  [:light, :rest, :rest, :massage, :massage, :rest],
]

// The plan that the notebook says will leave them strongest on Saturday.
fn best_taper(game: Game, lifter: Lifter) -> Plan {
  tapers.max_by(plan => {
    doses = plan[..5].map(session => dose(:trained(session), game.club.gym))
    sketch(lifter.guess, lifter.log, planned: doses).ahead[4].total
  }) else panic("there are tapers")
}

// The plan that it says will leave them strongest after a month of it and a week off.
fn best_routine(game: Game, lifter: Lifter) -> Plan {
  routines.max_by(plan => {
    week = plan[..] + [Session.rest]
    sessions = week + week + week + week + List.filled(7, Session.rest)
    doses = sessions.map(session => dose(:trained(session), game.club.gym))
    sketch(lifter.guess, lifter.log, planned: doses).ahead[34].total
  }) else panic("there are routines")
}

fn invest(edit game: Game) {
  if game.club.next_recruit() is some(recruit) { _ = game.sign(recruit.person) }
  for gear in Gear.all {
    if game.club.books.cash() >= gear.price + 180 { _ = game.buy(gear) }
  }
}

fn study(edit game: Game) {
  for lifter in copy game.club.lifters {
    if game.week % 12 == 0 { game.set_guess(lifter.person, best_fit(lifter.log)) }
  }

  for lifter in copy game.club.lifters { game.set_plan(lifter.person, best_routine(game, lifter)) }
}

// Sends the three strongest, or as many as the club can pay for.
fn enter(edit game: Game, coach: Coach, meet: Meet) {
  game.set_travel(coach.travel)
  strongest = game.club.lifters.sorted_by(lifter => -lifter.reading())
  for lifter in strongest[..3] {
    game.set_entered(lifter.person, true)
    if coach.tapers_for.has(meet) {
      taper = if coach.studies { best_taper(game, lifter) } else { Template.taper.plan }
      game.set_plan(lifter.person, taper)
    }

    if game.bill().total() > game.club.books.cash() {
      game.set_entered(lifter.person, false)
      game.set_plan(lifter.person, lifter.plan)
    }
  }
}

pub fn career(seed: Seed, weeks: Int, coach: Coach) -> Game {
  var game = Game(seed)
  play(edit game, weeks, coach)
  game
}

pub fn play(edit game: Game, weeks: Int, coach: Coach) {
  for _ in 0..weeks {
    game.start_season()
    if coach.invests { invest(edit game) }
    for lifter in copy game.club.lifters { game.set_plan(lifter.person, coach.routine) }
    if coach.studies { study(edit game) }
    if game.trip is some(trip) and coach.meets.has(trip.meet) { enter(edit game, coach, trip.meet) }
    expect game.train()
    game.let_finish()
    game.collect()
  }
}

fn at_last_nationals(game: Game) -> List<Placing> {
  game.club.books.placings.filter(placing => placing.week == game.week)
}

// Bruno's ability at the first Nationals, after going to these meets and then tapering.
fn bruno_at_nationals(seed: Seed, meets: List<Meet>) -> Int {
  game = career(seed, 11, Coach { meets, invests: false })
  var bruno = copy game.club.lifters[1]
  for session in Template.taper.plan[..5] { bruno.spend_day(:trained(session), Gym {}, seed) }
  bruno.ability()
}

// Thirteen seeds deal out every hand of temperaments.
test "chasing every purse costs at least 5 kg at the Nationals" {
  seed = u32(each(0..13))
  expect bruno_at_nationals(seed, Meet.all) + 5000
    <= bruno_at_nationals(seed, [:church_hall, :dockyard])
}

test "a coach who studies the logs and picks their meets wins the title, and a chaser doesn't" {
  set_time_limit(2m)
  seed = u32(each(0, 4, 9))
  careful = career(seed, 36, Coach { meets: big_meets, studies: true })
  greedy = career(seed, 36, Coach { meets: Meet.all })
  expect at_last_nationals(careful).any(placing => placing.place == 1)
  expect at_last_nationals(greedy).all(placing => placing.place != 1)
}

test "winnings have to be invested for the club to reach the top" {
  hoarder = career(9, 36, Coach { meets: big_meets, invests: false })
  expect at_last_nationals(hoarder).all(placing => (placing.place else 9) > 3)
}

// How many of the thirteen hands bring this coach a national title, in any season.
fn careers_with_a_title(coach: Coach) -> Int {
  careers = List.filled_by(13, seed => career(u32(seed), 36, coach))
  careers.count(game => game.club.books.placings.any(it => it.meet == :nationals and it.place == 1))
}

test "a coach who goes to every meet seldom wins a title, however they taper and travel" {
  set_time_limit(2m)
  routine = each(Template.build.plan, all_solid)
  tapers_for: List<Meet> = each([], [:nationals], Meet.all)
  travel = each(Travel.all)
  expect careers_with_a_title(Coach { meets: Meet.all, routine, tapers_for, travel }) <= 2
}

test "a coach who picks five meets a season, and tapers for them, usually wins a title" {
  expect careers_with_a_title(Coach { meets: big_meets, routine: all_solid }) >= 8
}

test "a club that has spent everything can go on, and win money at the free meets" {
  var game = Game(u32(each(0..13)))
  expect game.buy(:rack) and game.club.books.cash() == 0
  play(edit game, 12, Coach { meets: [:church_hall, :market, :gala], invests: false })
  expect game.phase == :season_over and game.club.books.cash() > 0
}

// Ada's true total on the Saturday of a season's Nationals, leaving money aside.
fn total_at_nationals(seed: Seed, coach: Coach, gym: Gym = Gym {}, season: Int = 1) -> Int {
  var lifter = Lifter(:ada, seed)
  last_week = season * 12 - 1
  for week in 0..=last_week {
    meet = coach.meets.first_where(it => it == meet_in(week))
    trip = meet.map(it => Trip { meet: it, party: [:ada], travel: coach.travel })
    is_tapering = meet is some(today) and coach.tapers_for.has(today)
    lifter.plan = if is_tapering { Template.taper.plan } else { coach.routine }
    for day in days_for(lifter.program(), trip)[..if week == last_week { saturday } else { 7 }] {
      lifter.spend_day(day.activity, gym, seed, journey: day.journey)
    }
  }

  lifter.ability()
}

test "going to all nine meets leaves Ada at least 8 kg weaker at the Nationals than going to five" {
  seed = u32(each(0..13))
  picker = Coach {
    meets: big_meets,
    routine: each(Template.build.plan, all_solid),
    tapers_for: [:nationals],
    travel: each(Travel.van, Travel.hotel),
  }

  chaser = Coach { ..picker, meets: Meet.all }
  expect total_at_nationals(seed, chaser) + 8000 <= total_at_nationals(seed, picker)
}

type Season = Int where 1 <= it <= 3

// Each coach tapers for whichever meets they like, but they agree about the Nationals. The margin
// is less than above, since it holds even for someone who never trains, and has no fitness to lose.
test "going to every meet spoils the peak, whatever the rates, routine, gym, tapers and travel" (
  seed: Seed,
  routine: Plan,
  gym: Gym,
  season: Season,
  travel: Travel,
  tapered: (List<Meet>, List<Meet>),
) {
  picker = Coach { meets: big_meets, routine, travel, tapers_for: tapered.0 }
  tapers_for = tapered.1.filter(it => it != :nationals) + tapered.0.filter(it => it == :nationals)
  chaser = Coach { ..picker, meets: Meet.all, tapers_for }
  expect total_at_nationals(seed, chaser, gym: gym, season: season) + 5000
    <= total_at_nationals(seed, picker, gym: gym, season: season)
}
