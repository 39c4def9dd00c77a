// A whole career, and the rules that every move keeps. A move that isn't allowed changes nothing.
// Those for a week's plans, its training and its meet are in this module's parts.
import json { Json }
import ./body { Grams, Rates }
import ./books { owed, placings_from }
import ./calendar {
  Travel, Week, last_week_of_season, meet_in, season_of, seasons, week_in_season, weeks_per_season,
}
import ./card { Card, Kilos }
import ./chance { Luck, Seed, luck }
import ./club { Club }
import ./gear { Gear }
import ./judging { judge, odds, odds_are_honest, share }
import ./lifter { Lifter, no_two_lifters_are_alike, total_with }
import ./logbook { body_after, has_meets_only_on_saturdays, wear_on_saturday }
import ./people { Person }
import ./rivals
import ./scoreboard { Scoreboard, is_recorded }
import ./tactics
import ./training { Plan, Program, saturday }
import ./week { Bill, Trip, bill_for, cost_of_week, days_for, has_logged }

part planning
part turn_of_week
part meet_day
part saves
part soundness
part proofs/game

pub type Phase = planning | competing(Scoreboard) | season_over
pub Phase is Json

pub type Game {
  pub readonly seed: Seed,
  pub readonly week: Week,
  pub readonly club: Club,
  // This is none in a week that has no meet.
  pub readonly trip: Trip?,
  // What's been booked for this season's later meets.
  later_trips: Map<Week, Trip> = Map(),
  pub readonly phase: Phase,
}
  // Every move has to keep these, even one that's added later.
  claim every pub method {
    if (old self).is_sound() { @is_sound() }
  }
  claim every pub method { follows(old self, self) }
  // Only playing out a week makes anyone stronger or weaker, or moves the calendar on.
  claim every pub method except [train, collect] { has_same_logs(old self, self) }
  claim every pub method except [train, collect, start_season] { @week == old @week }
  // Money only comes from a meet, and only goes on a week or a purchase.
  claim every pub method except [collect] {
    @club.books.placings == old @club.books.placings and @club.books.spent >= old @club.books.spent
  }
  claim every pub method except [train, buy] { @club.books.spent == old @club.books.spent }
  // Equipment has to be bought, and lifters have to be signed.
  claim every pub method except [buy] { @club.gym == old @club.gym }
  claim every pub method except [sign] { @club.lifters.size == old @club.lifters.size }
  // The week that's finished after a meet is the one that was paid for before it.
  claim every pub method except [collect] {
    if old @phase is :competing(_) { has_same_week(old self, self) }
  }
  // No other move goes from planning to a meet or a review, or back, so no week is played twice.
  claim every pub method except [train, call, let_lift, let_finish, collect, start_season] {
    @phase == old @phase
  }
  // Only an attempt changes the scoreboard.
  claim every pub method except [call, let_lift, let_finish, collect] {
    if old @phase is :competing(_) { @phase == old @phase }
  }
  // The season that's shown is the season that's played. Only planning changes what a week holds.
  claim every pub method except [set_plan, rub_out, make_usual, set_going, set_travel] {
    if (old self).is_sound() { keeps_to_the_season(old self, self) }
  }
  // A usual plan stays usual, through meets and into the next season, until the coach replaces it.
  claim every pub method except [set_plan, make_usual, set_going] {
    if (old self).is_sound() { keeps_the_usual_plans(old self, self) }
  }
  // Only planning changes what's planned ahead. set_plan, set_going and set_travel each claim
  // that they don't when they're for this week.
  claim every pub method except [set_plan, rub_out, make_usual, set_going, set_travel] {
    if (old self).is_sound() and @week == old @week { keeps_what_is_planned_ahead(old self, self) }
  }
  claim every pub method except [set_guess] {
    every i, was in old @club.lifters { @club.lifters[i].guess == was.guess }
  }

pub Game is Json

pub fn Game.new(seed: Seed) -> Game {
  claim result.is_sound() and result.has_nothing_planned()

  Game { seed, week: 0, club: Club(seed), trip: trip_in(0), phase: :planning }
}

pub fn Game.set_guess(edit self, person: Person, guess: Rates) {
  if edit @club.lifter(person) is some(lifter) { lifter.guess = guess }
}

pub fn Game.buy(edit self, gear: Gear) -> Bool {
  claim result == (old @phase == :planning and old @club.offer(gear) == :for_sale)
  claim if result {
    @club.gym.owned == old @club.gym.owned + [gear]
      and @club.books.spent == old @club.books.spent + gear.price
  } else {
    identical(self, old self)
  }

  @phase == :planning and @club.buy(gear)
}

pub fn Game.sign(edit self, person: Person) -> Bool {
  claim result == (old @phase == :planning and old @club.would_join(person))
  claim if result { @club.has(person) } else { identical(self, old self) }

  // A recruit starts with nothing planned.
  claim if result and (old self).is_sound() {
    @club.lifters[@club.lifters.size - 1].has_nothing_planned()
      and every week: Week { not @is_going(person, week) }
  }

  @phase == :planning and @club.sign(person, @seed)
}
