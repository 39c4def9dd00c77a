// What's true of every career, whatever moves led to it. None of this is compiled.
//
// These aren't claims on the saved types, since those are tested when a save is read, and a later
// change to the calendar or the hands of rates would then lock people out of their careers.
part of game

pub spec fn Game.is_sound(self) -> Bool {
  @club.is_sound(@seed)
    and @has_sound_trip()
    and @has_sound_later_weeks()
    and @has_sound_phase()
    and @has_logs_up_to(if @phase is :competing(_) { saturday } else { 0 })
}

spec fn Game.is_sound_on_saturday(self) -> Bool {
  @club.is_sound(@seed)
    and @has_sound_trip()
    and @has_sound_later_weeks()
    and @has_logs_up_to(saturday)
}

spec fn Game.has_sound_trip(self) -> Bool {
  trip = @trip else return meet_in(@week) is none
  @is_sound_trip(trip, @week)
}

// A trip is to its own week's meet, and only takes the club's lifters, once each.
spec fn Game.is_sound_trip(self, trip: Trip, week: Week) -> Bool {
  meet_in(week) == trip.meet
    and trip.party.all_distinct(person => person)
    and every person in trip.party { @club.has(person) }
}

// Nothing is planned ahead for a week that has come, or for another season.
spec fn Game.has_sound_later_weeks(self) -> Bool {
  (every week, trip in @later_trips { @is_later(week) and @is_sound_trip(trip, week) })
    and every lifter in @club.lifters {
      (every week, _ in lifter.pencilled { @is_later(week) })
        and every week, _ in lifter.made_usual { @is_later(week) }
    }
}

spec fn Game.is_between_weeks(self) -> Bool {
  @has_sound_later_weeks() and every lifter in @club.lifters { lifter.is_on_the_usual_plan() }
}

// Every log keeps step with the calendar, and ends with a reading that's within 1% of the truth.
spec fn Game.has_logs_up_to(self, weekday: Int) -> Bool {
  every lifter in @club.lifters {
    lifter.log.size % 7 == weekday
      and has_meets_only_on_saturdays(lifter.log)
      and lifter.is_read_truly()
  }
}

// The scoreboard has a card for everyone who was entered, and for the meet's rivals.
spec fn Game.has_sound_phase(self) -> Bool {
  match @phase {
    :planning => true
    :competing(board) => @trip is some(trip)
      and board.is_sound()
      and is_permutation(board.field(), trip.party + trip.meet.rivals(season_of(@week)))
    :season_over => week_in_season(@week) == weeks_per_season
      and every lifter in @club.lifters { lifter.is_on_the_usual_plan() }
  }
}

// No move rewrites the past, or deals anyone new rates.
spec fn follows(before: Game, after: Game) -> Bool {
  after.seed == before.seed
    and before.week <= after.week <= before.week + 1
    and after.club.books.placings.starts_with(before.club.books.placings)
    and after.club.lifters.size >= before.club.lifters.size
    and every i, was in before.club.lifters {
      after.club.lifters[i].person == was.person
        and after.club.lifters[i].rates == was.rates
        and after.club.lifters[i].log.starts_with(was.log)
    }
}

spec fn has_same_logs(before: Game, after: Game) -> Bool {
  after.club.lifters.size >= before.club.lifters.size
    and every i, was in before.club.lifters { after.club.lifters[i].log == was.log }
}

spec fn has_same_week(before: Game, after: Game) -> Bool {
  after.week == before.week
    and after.trip == before.trip
    and after.club.gym == before.club.gym
    and after.club.lifters.size == before.club.lifters.size
    and every i, was in before.club.lifters { after.club.lifters[i].plan == was.plan }
}

// Whether a week has the same entries and travel, and the same plan for everyone who was there.
pub spec fn has_same_plans(before: Game, after: Game, week: Week) -> Bool {
  after.trip_for(week) == before.trip_for(week)
    and after.club.lifters.size >= before.club.lifters.size
    and every i, was in before.club.lifters {
      after.plan_for(after.club.lifters[i], week) == before.plan_for(was, week)
    }
}

// Whether every week of the season that's still to be played is just as it was shown before.
spec fn keeps_to_the_season(before: Game, after: Game) -> Bool {
  after.phase == :season_over or every week: Week {
    not after.week <= week <= last_week_of_season(before.week)
      or has_same_plans(before, after, week)
  }
}

// Whether every week that's left has the usual plan that it had. A new season has the plan that
// the old one ended with.
spec fn keeps_the_usual_plans(before: Game, after: Game) -> Bool {
  every i, was in before.club.lifters {
    every week: Week {
      not after.week <= week <= last_week_of_season(after.week)
        or after.usual_for(after.club.lifters[i], week)
          == before.usual_for(was, min(week, last_week_of_season(before.week)))
    }
  }
}

// Whether every later week has the bookings that it had, and any plan that was pencilled or made
// usual for it.
spec fn keeps_what_is_planned_ahead(before: Game, after: Game) -> Bool {
  every week: Week {
    not before.is_later(week)
      or (after.trip_for(week) == before.trip_for(week) and every i, was in before.club.lifters {
        after.is_pencilled(after.club.lifters[i], week) == before.is_pencilled(was, week)
          and (not (before.is_pencilled(was, week) or was.is_made_usual_by(week))
            or after.plan_for(after.club.lifters[i], week) == before.plan_for(was, week))
      })
  }
}

spec fn changes_no_other_week(before: Game, after: Game, week: Week) -> Bool {
  every other: Week { other == week or has_same_plans(before, after, other) }
}

spec fn Game.has_nothing_planned(self) -> Bool {
  (every week: Week { not @later_trips.has(week) })
    and every lifter in @club.lifters { lifter.has_nothing_planned() }
}

pub proof fn no_club_has_two_alike(game: Game, one: Lifter, other: Lifter) {
  require game.is_sound() and game.club.lifters.has(one) and game.club.lifters.has(other)
  claim one == other or one.rates != other.rates

  // Nobody is in the club twice, and different people are dealt different rates.
  if one.person != other.person {
    no_two_lifters_are_alike(game.seed, one.person, other.person)
  }
}

// In any real meet, those who competed the Saturday before have 7 kg of wear, and nobody else has
// any.
pub proof fn wear_at_a_meet(game: Game, lifter: Lifter) {
  require game.is_sound() and game.phase is :competing(_) and game.club.lifters.has(lifter)

  spec competed_last_week = lifter.log.size >= 7 and lifter.log[lifter.log.size - 7].dose.is_all_out
  claim body_after(lifter.rates, lifter.log).wear == (if competed_last_week { 7000 } else { 0 })

  wear_on_saturday(lifter.rates, lifter.log)
}

// In any real meet, the weights that the coach is told are "Safe" go up, and those "Out of reach"
// don't.
pub proof fn the_odds_shown_are_honest(game: Game, kilos: Kilos, fortune: Luck) {
  require game.is_sound()
  claim if game.board()?.next_up() is some(card) and card.person.team == :ours {
    spec told = odds(kilos, share(game.warm_up(card.person), card.person, card.lift()))
    spec outcome = judge(kilos, share(game.ability(card.person), card.person, card.lift()), fortune)
    (told != :safe or outcome.is_good) and (told != :hopeless or not outcome.is_good)
  }
}
