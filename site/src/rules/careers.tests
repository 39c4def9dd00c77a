// Whole careers, played by simple coaches, to check that the game rewards what it says it does.
import ./books { Placing }
import ./calendar { Meet, Travel, meet_in }
import ./chance { Seed }
import ./coaches { Coach, all_solid, big_meets, career, play }
import ./game { Game }
import ./gear { Gym }
import ./lifter { Lifter }
import ./training { Plan, Template, saturday }
import ./week { Trip, days_for }

fn at_last_nationals(game: Game) -> List<Placing> {
  game.club.books.placings.filter(placing => placing.week == game.week)
}

// Bruno's ability at the first Nationals, after going to these meets and then tapering.
fn bruno_at_nationals(seed: Seed, meets: List<Meet>) -> Int {
  game = career(seed, 11, Coach { meets, invests: false })
  var bruno = copy game.club.lifters[1]
  for session in Template.taper.plan[..5] { bruno.spend_day(:trained(session), Gym {}, seed) }
  bruno.ability()
}

// Thirteen seeds deal out every hand of temperaments.
test "chasing every purse costs at least 5 kg at the Nationals" {
  seed = u32(each(0..13))
  expect bruno_at_nationals(seed, Meet.all) + 5000
    <= bruno_at_nationals(seed, [:church_hall, :dockyard])
}

test "a coach who studies the logs and picks their meets wins the title, and a chaser doesn't" {
  set_time_limit(2m)
  seed = u32(each(0, 4, 9))
  careful = career(seed, 36, Coach { meets: big_meets, studies: true })
  greedy = career(seed, 36, Coach { meets: Meet.all })
  expect at_last_nationals(careful).any(placing => placing.place == 1)
  expect at_last_nationals(greedy).all(placing => placing.place != 1)
}

test "winnings have to be invested for the club to reach the top" {
  hoarder = career(9, 36, Coach { meets: big_meets, invests: false })
  expect at_last_nationals(hoarder).all(placing => (placing.place else 9) > 3)
}

// How many of the thirteen hands bring this coach a national title, in any season.
fn careers_with_a_title(coach: Coach) -> Int {
  careers = List.filled_by(13, seed => career(u32(seed), 36, coach))
  careers.count(game => game.club.books.placings.any(it => it.meet == :nationals and it.place == 1))
}

test "a coach who goes to every meet seldom wins a title, however they taper and travel" {
  set_time_limit(2m)
  routine = each(Template.build.plan, all_solid)
  tapers_for: List<Meet> = each([], [:nationals], Meet.all)
  travel = each(Travel.all)
  expect careers_with_a_title(Coach { meets: Meet.all, routine, tapers_for, travel }) <= 2
}

test "a coach who picks five meets a season, and tapers for them, usually wins a title" {
  expect careers_with_a_title(Coach { meets: big_meets, routine: all_solid }) >= 8
}

test "a club that has spent everything can go on, and win money at the free meets" {
  var game = Game(u32(each(0..13)))
  expect game.buy(:rack) and game.club.books.cash() == 0
  play(edit game, 12, Coach { meets: [:church_hall, :market, :gala], invests: false })
  expect game.phase == :season_over and game.club.books.cash() > 0
}

// Ada's true total on the Saturday of a season's Nationals, leaving money aside.
fn total_at_nationals(seed: Seed, coach: Coach, gym: Gym = Gym {}, season: Int = 1) -> Int {
  var lifter = Lifter(:ada, seed)
  last_week = season * 12 - 1
  for week in 0..=last_week {
    meet = coach.meets.first_where(it => it == meet_in(week))
    trip = meet.map(it => Trip { meet: it, party: [:ada], travel: coach.travel })
    is_tapering = meet is some(today) and coach.tapers_for.has(today)
    lifter.plan = if is_tapering { Template.taper.plan } else { coach.routine }
    for day in days_for(lifter.program(), trip)[..if week == last_week { saturday } else { 7 }] {
      lifter.spend_day(day.activity, gym, seed, journey: day.journey)
    }
  }

  lifter.ability()
}

test "going to all nine meets leaves Ada at least 8 kg weaker at the Nationals than going to five" {
  seed = u32(each(0..13))
  picker = Coach {
    meets: big_meets,
    routine: each(Template.build.plan, all_solid),
    tapers_for: [:nationals],
    travel: each(Travel.van, Travel.hotel),
  }

  chaser = Coach { ..picker, meets: Meet.all }
  expect total_at_nationals(seed, chaser) + 8000 <= total_at_nationals(seed, picker)
}

type Season = Int where 1 <= it <= 3

// Each coach tapers for whichever meets they like, but they agree about the Nationals. The margin
// is less than above, since it holds even for someone who never trains, and has no fitness to lose.
test "going to every meet spoils the peak, whatever the rates, routine, gym, tapers and travel" (
  seed: Seed,
  routine: Plan,
  gym: Gym,
  season: Season,
  travel: Travel,
  tapered: (List<Meet>, List<Meet>),
) {
  picker = Coach { meets: big_meets, routine, travel, tapers_for: tapered.0 }
  tapers_for = tapered.1.filter(it => it != :nationals) + tapered.0.filter(it => it == :nationals)
  chaser = Coach { ..picker, meets: Meet.all, tapers_for }
  expect total_at_nationals(seed, chaser, gym: gym, season: season) + 5000
    <= total_at_nationals(seed, picker, gym: gym, season: season)
}
