// Training a week that's been planned, and going on to the next week or season.
part of game

pub fn Game.bill(self) -> Bill { bill_for(@programs_for(@week), @trip) }

// Pays for the week and plays it out, stopping on Saturday morning if anyone is competing.
pub fn Game.train(edit self) -> Bool {
  claim result == (old @phase == :planning and old @bill().total() <= old @club.books.cash())
  claim if result {
    @club.books.cash() == old @club.books.cash() - old @bill().total()
  }

  claim if result {
    @club.books.spent
      == old @club.books.spent
        + cost_of_week((old @club.lifters).map(it => it.program()), old @trip)
  }

  claim if not result { identical(self, old self) }

  // Everyone's log gains their plan as far as Friday if there's a meet to go to, or else the whole
  // week.
  claim if result {
    logs_days(old self, self, 0, if old @has_entries() { 5 } else { 7 })
  }

  claim if result { (@phase is :competing(_)) == old @has_entries() }
  claim if result and not old @has_entries() { has_ended_week(old self, self) }

  // A meet starts with empty cards. They go by the warm-ups, so the order gives no true ability
  // away.
  claim if result and @phase is :competing(board) {
    board.cards.all(card => card.attempts_taken() == 0) and every i in 1..board.cards.size {
      @warm_up(board.field()[i - 1]) <= @warm_up(board.field()[i])
    }
  }

  if @phase != :planning or not @club.books.pay(@bill().total()) { return false }
  @spend_days(0, saturday)
  prove if (old self).is_sound() { @is_sound_on_saturday() }
  if @trip is some(trip) and not trip.party.is_empty() {
    field = (trip.party + trip.meet.rivals(season_of(@week))).sorted_by(person => @warm_up(person))
    proof nobody_lifts_twice(self, trip, field)
    @phase = :competing(Scoreboard(field))
  } else {
    @finish_week()
  }

  true
}

// Whether each lifter has lived through these days of the week that was planned.
spec fn logs_days(before: Game, after: Game, from: Int, to: Int) -> Bool {
  after.club.lifters.size == before.club.lifters.size and every i, was in before.club.lifters {
    after.club.lifters[i].person == was.person
      and has_logged(was, after.club.lifters[i].log, before.trip, before.club.gym, from, to)
  }
}

fn Game.spend_days(edit self, from: Int, to: Int) {
  proved require 0 <= from < to <= 7
  claim logs_days(old self, self, from, to)
  claim every lifter in @club.lifters { lifter.is_read_truly() }
  claim every i, was in old @club.lifters { @club.lifters[i].differs_only_in_log(was) }
  claim identical(self, Game { ..old self, club: Club { ..old @club, lifters: @club.lifters } })

  for edit lifter in @club.lifters {
    for day in days_for(lifter.program(), @trip)[from..to] {
      lifter.spend_day(day.activity, @club.gym, @seed, journey: day.journey)
    }
  }
}

// Whether the game has gone on to the next week, or after the twelfth, to the season's review.
spec fn has_ended_week(before: Game, after: Game) -> Bool {
  if before.week % 12 == 11 {
    after.week == before.week and after.phase == :season_over
  } else {
    after.week == before.week + 1 and after.phase == :planning
  }
}

fn Game.finish_week(edit self) {
  claim @board() is none and identical(@club.books, old @club.books)
  claim logs_days(old self, self, 5, 7)
  claim identical(self, Game {
    ..old self,
    week: @week,
    trip: @trip,
    later_trips: @later_trips,
    phase: @phase,
    club: Club { ..old @club, lifters: @club.lifters },
  })

  claim has_ended_week(old self, self)
  claim follows(old self, self)
  claim if (old self).is_sound_on_saturday() { @is_sound() and keeps_to_the_season(old self, self) }
  claim if (old self).is_sound_on_saturday() { keeps_the_usual_plans(old self, self) }
  claim every i, was in old @club.lifters { @club.lifters[i].guess == was.guess }

  @spend_days(saturday, 7)
  prove if (old self).is_sound_on_saturday() { @has_sound_later_weeks() }
  @end_plans()

  if week_in_season(@week) == weeks_per_season { @phase = :season_over } else { @start_next_week() }
}

fn Game.end_plans(edit self) {
  claim identical(self, Game { ..old self, club: Club { ..old @club, lifters: @club.lifters } })
  claim if (old self).has_sound_later_weeks() {
    @is_between_weeks() and keeps_the_usual_plans(old self, self)
  }

  for edit lifter in @club.lifters { lifter.end_week(@trip?.party.has(lifter.person) else false) }
}

fn Game.start_next_week(edit self) {
  claim if (old self).is_between_weeks() { @has_sound_later_weeks() }
  claim if (old self).is_between_weeks() { keeps_to_the_season(old self, self) }
  claim if (old self).is_between_weeks() { keeps_the_usual_plans(old self, self) }

  @week += 1
  @trip = @later_trips.swap_remove(@week) else trip_in(@week)
  for edit lifter in @club.lifters { lifter.start_week(@week) }
  @phase = :planning
}

pub fn Game.is_over(self) -> Bool { @phase == :season_over and season_of(@week) == seasons }

pub fn Game.start_season(edit self) {
  claim if old @phase == :season_over and old @week < 24 {
    @week == old @week + 1 and @phase == :planning
  } else {
    identical(self, old self)
  }

  claim if (old self).is_sound() and @week != old @week { @has_nothing_planned() }
  claim if (old self).is_sound() and @week != old @week {
    every i, was in old @club.lifters {
      @club.lifters[i].plan == (old self).usual_for(was, old @week)
    }
  }

  if @phase == :season_over and not @is_over() { @start_next_week() }
}
