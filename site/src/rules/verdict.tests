import ./calendar { Travel, meet_in }
import ./chance { Seed }
import ./gear { Gear, Gym }
import ./sample_games { after_weeks_of }
import ./training { Plan, Session, Template }
import ./week { Trip, days_for }

// The forecast that the planner would show for Ada, if the coach guessed these rates.
fn shown_with(take game: Game, guess: Rates) -> Int {
  game.set_guess(:ada, guess)
  whole_kilos(week_forecast(game, game.club.lifters[0]).saturday(game.week).total)
}

fn expect_honest_verdicts(game: Game) {
  ada = game.club.lifters[0]
  fits = good_fits(ada.log)
  fitting = candidates(fits, ada.log, week_forecast(game, ada).doses)
  truth = shown_with(game, ada.rates)
  for guess in fits {
    match verdict(guess, fitting) {
      :no_fit => panic("it fits")
      :good_fit => expect (shown_with(game, guess) - truth).abs() <= 3
      :loose_fit(lowest, highest) => expect lowest <= truth <= highest
    }
  }
}

type Weeks = Int where 0 <= it < 12

test "no verdict misleads the coach about what the true rates would forecast" (
  seed: Seed,
  routine: Plan,
  weeks: Weeks,
  gear: Gear,
  plan: Plan,
  is_entered: Bool,
  travel: Travel,
) {
  set_time_limit(2m)
  var game = after_weeks_of(seed, :ada, routine, weeks)
  _ = game.buy(gear)
  game.set_plan(:ada, game.week, plan)
  game.set_going(:ada, game.week, is_entered)
  game.set_travel(game.week, travel)
  expect_honest_verdicts(game)
}

test "no verdict misleads the coach after the gentle weeks that say least about the rates" {
  set_time_limit(2m)
  routine = each(Template.recover.plan, [Session.light; 6], [Session.rest; 6])
  var game = after_weeks_of(u32(each(0..13)), :ada, routine, 8)
  game.set_going(:ada, game.week, true)
  game.set_plan(:ada, game.week, each(Template.all).plan)
  expect_honest_verdicts(game)
}

// A total is never under half a lifter's talent. The notebook doesn't know that, so the true rates
// would stop fitting a log that got there.
test "the true rates still fit a lifter who trains Heavy every day, and goes to every meet by van" {
  set_time_limit(2m)
  seed = u32(each(0..13))
  var lifter = Lifter(:mei, seed)
  lifter.plan = [:heavy; 6]
  for week in 0..36 {
    trip = meet_in(week).map(meet => Trip { meet, party: [:mei] })
    for day in days_for(lifter.program(), trip) {
      lifter.spend_day(day.activity, Gym {}, seed, journey: day.journey)
    }

    if week % 6 == 5 { expect good_fits(lifter.log).has(lifter.rates) }
  }
}
