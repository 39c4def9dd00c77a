// Seasons that are planned at random, against a wall chart that's kept by hand from the rules.
import random
import ./budget { budget }
import ./calendar { Travel, meet_in }
import ./coaches { Coach, big_meets, career }
import ./forecast { season_forecast }
import ./game { Game }
import ./logbook { body_after }
import ./sample_games { finish_meet }
import ./sample_saves { reloaded }
import ./training { Activity, Plan, Session, Template }

// What the coach has written for one week. Lifters go by their position in the club.
data Sheet {
  plans: Map<Int, Plan> = Map(),
  pencilled: Set<Int> = Set(),
  going: Set<Int> = Set(),
  travel: Travel = :van,
}

// These careers are in their second season, and have had Build all through the first.
const first_week = 12

// A plan that was made usual on this sheet, or else put there while it was this week's and wasn't
// pencilled.
data Choice { who: Int, at: Int, plan: Plan, is_made_usual: Bool }

data WallChart {
  sheets: List<Sheet> = List.filled(12, Sheet {}),
  now: Int = 0,
  choices: List<Choice> = [],
}

// The last plan that was made usual or chosen at home, on the nearest sheet up to this that has
// one.
fn WallChart.usual(self, who: Int, at: Int) -> Plan {
  latest = @choices.sorted_by(it => it.at).last_where(it => {
    it.who == who and it.at <= at and (it.is_made_usual or not @sheets[it.at].going.has(who))
  })

  latest?.plan else Template.build.plan
}

fn WallChart.plan(self, who: Int, at: Int) -> Plan {
  @sheets[at].plans.get(who) else @usual(who, at)
}

fn WallChart.write(edit self, who: Int, at: Int, plan: Plan) {
  if at > @now { @sheets[at].pencilled.add(who) }
  if not @sheets[at].pencilled.has(who) and plan != @plan(who, at) {
    @choices.push(Choice { who, at, plan, is_made_usual: false })
  }

  @sheets[at].plans[who] = plan
}

fn WallChart.offers_usual(self, who: Int, at: Int) -> Bool {
  @sheets[at].pencilled.has(who) or (at == @now and @sheets[at].going.has(who))
}

fn WallChart.make_usual(edit self, who: Int, at: Int) {
  if not @offers_usual(who, at) { return }
  plan = @plan(who, at)
  @choices.retain(it => it.who != who or it.at <= at)
  @choices.push(Choice { who, at, plan, is_made_usual: true })
  @sheets[at].pencilled.swap_remove(who)
  @sheets[at].plans.swap_remove(who)
}

// What was written for this week's meet never becomes the usual plan, so it's left in pencil.
fn WallChart.withdraw(edit self, who: Int, at: Int) {
  if at == @now and @sheets[at].going.has(who) {
    if @plan(who, at) != @usual(who, at) { @sheets[at].pencilled.add(who) }
    @choices.retain(it => it.who != who or it.at != at or it.is_made_usual)
  }

  @sheets[at].going.swap_remove(who)
}

fn WallChart.days(self, who: Int, at: Int) -> List<Activity> {
  var days = (@plan(who, at)[..] + [Session.rest]).map(session => Activity.trained(session))
  if @sheets[at].going.has(who) { days[5] = :competed }
  days
}

fn WallChart.bill(self, lifters: Int, at: Int) -> Int {
  var bill = 0
  for who in 0..lifters {
    bill += 12 * @days(who, at).count(day => day == :trained(:massage))
    if @sheets[at].going.has(who) and meet_in(at) is some(meet) {
      bill += meet.fee + meet.hours_away * @sheets[at].travel.fare_per_hour
    }
  }

  bill
}

// Makes one move in both, for this week or a later one, and returns which sheet it was for.
fn plan_something(edit game: Game, edit chart: WallChart, edit rng: random.Rng) -> Int {
  at = min(11, chart.now + rng.below(if rng.below(2) == 0 { 3 } else { 12 }))
  (week, who) = (first_week + at, rng.below(game.club.lifters.size))
  person = game.club.lifters[who].person
  edit sheet = chart.sheets[at]
  match rng.below(7) {
    0 | 1 => {
      var plan: Plan = [:solid; 6]
      for _ in 0..3 {
        plan[rng.below(6)] = Session.all[rng.below(Session.all.size)]
      }

      game.set_plan(person, week, plan)
      chart.write(who, at, plan)
      if rng.below(3) == 0 {
        game.make_usual(person, week)
        chart.make_usual(who, at)
      }
    }
    2 => {
      game.rub_out(person, week)
      if sheet.pencilled.swap_remove(who) { sheet.plans.swap_remove(who) }
    }
    3 | 4 => {
      goes = rng.below(4) > 0
      game.set_going(person, week, goes)
      if goes and meet_in(week) is not none and sheet.going.size < 3 { sheet.going.add(who) }
      if not goes { chart.withdraw(who, at) }
    }
    5 => {
      game.make_usual(person, week)
      chart.make_usual(who, at)
    }
    else => {
      sheet.travel = Travel.all[rng.below(3)]
      game.set_travel(week, sheet.travel)
    }
  }

  at
}

fn expect_shows(game: Game, chart: WallChart) {
  var left = game.club.books.cash()
  expect budget(game).map(it => it.week - first_week)
    == List.filled_by(12 - chart.now, i => chart.now + i)
  for balance in budget(game) {
    (week, at) = (balance.week, balance.week - first_week)
    left -= chart.bill(game.club.lifters.size, at)
    expect (balance.bill, balance.left) == (chart.bill(game.club.lifters.size, at), left)
    if game.trip_for(week) is some(trip) { expect trip.travel == chart.sheets[at].travel }
    for who, lifter in game.club.lifters {
      expect game.plan_for(lifter, week) == chart.plan(who, at)
      expect game.is_pencilled(lifter, week) == chart.sheets[at].pencilled.has(who)
      expect game.can_make_usual(lifter, week) == chart.offers_usual(who, at)
      expect game.is_going(lifter.person, week) == chart.sheets[at].going.has(who)
    }
  }
}

// Every lifter's forecast for each morning before this week.
fn forecasts_before(game: Game, week: Int) -> List<Int> {
  game.club.lifters.flat_map(lifter => {
    season_forecast(game, lifter).sketch.ahead[..(week - game.week) * 7]
      .map(morning => morning.total)
  })
}

// If the club is short, the coach gives up this week's massages and entries.
fn cut_back(edit game: Game, edit chart: WallChart) {
  expect not game.train()
  for who, lifter in copy game.club.lifters {
    game.set_plan(lifter.person, game.week, [:light; 6])
    game.set_going(lifter.person, game.week, false)
    chart.write(who, chart.now, [:light; 6])
    chart.withdraw(who, chart.now)
  }
}

fn play_charted_week(edit game: Game, edit chart: WallChart) {
  (before, at) = (copy game, chart.now)
  expect game.train()
  expect game.club.books.spent - before.club.books.spent == chart.bill(game.club.lifters.size, at)
  for who, lifter in game.club.lifters {
    // Just those who were warned come to a meet with wear that it will take out of their fitness.
    is_worn = chart.sheets[at].going.has(who) and body_after(lifter.rates, lifter.log).wear > 0
    expect before.is_back_to_back(before.club.lifters[who], before.week) == is_worn
  }

  finish_meet(edit game)
  for who, lifter in game.club.lifters {
    expect lifter.log[lifter.log.size - 7..].map(entry => entry.activity) == chart.days(who, at)
  }

  chart.now += 1
}

test "a season that's planned at random shows and plays what the wall chart says" (seed: u32) {
  set_time_limit(2m)
  var game = career(seed % 13, first_week, Coach { meets: big_meets, tapers_for: [] })
  var chart = WallChart {}, rng = random.new(seed)
  game.start_season()
  while chart.now < 12 {
    if game.club.next_recruit() is some(recruit) and rng.below(4) == 0 {
      _ = game.sign(recruit.person)
    }

    for _ in 0..rng.below(12) {
      before = copy game
      week = first_week + plan_something(edit game, edit chart, edit rng)
      expect forecasts_before(game, week) == forecasts_before(before, week)
      expect_shows(game, chart)
    }

    if chart.bill(game.club.lifters.size, chart.now) > game.club.books.cash() {
      cut_back(edit game, edit chart)
    }

    expect reloaded(game) == game
    play_charted_week(edit game, edit chart)
    if chart.now < 12 { expect_shows(game, chart) }
  }

  game.start_season()
  for who, lifter in game.club.lifters { expect lifter.plan == chart.usual(who, 11) }
}
