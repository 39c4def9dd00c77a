// Planning this week and the rest of the season. What's planned for a week takes effect when that
// week comes.
part of game

// Whether a week is after this one, and in the same season.
pub fn Game.is_later(self, week: Week) -> Bool { @week < week <= last_week_of_season(@week) }

fn Game.can_plan(self, week: Week) -> Bool {
  claim result == (@phase == :planning and @week <= week and week / 12 == @week / 12)

  @phase == :planning and (week == @week or @is_later(week))
}

// From this week to the last of the season.
pub fn Game.weeks_left(self) -> List<Week> {
  claim result.size == 12 - @week % 12 and every ahead, week in result { week == @week + ahead }

  List.filled_by(last_week_of_season(@week) - @week + 1, ahead => @week + ahead)
}

// Whether a lifter's plan for this week or a later one was pencilled in.
pub fn Game.is_pencilled(self, lifter: Lifter, week: Week) -> Bool {
  if week == @week { lifter.is_pencilled } else { lifter.pencilled.has(week) }
}

// A lifter's usual plan in this week or a later one, whatever is pencilled over it.
pub fn Game.usual_for(self, lifter: Lifter, week: Week) -> Plan {
  lifter.usual_plan(week, @is_entered(lifter.person))
}

// A lifter's plan for this week or a later one.
pub fn Game.plan_for(self, lifter: Lifter, week: Week) -> Plan {
  if week == @week { return lifter.plan }
  lifter.pencilled.get(week) else @usual_for(lifter, week)
}

pub fn Game.programs_for(self, week: Week) -> List<Program> {
  claim result.size == @club.lifters.size and every i, lifter in @club.lifters {
    result[i].person == lifter.person and result[i].plan == @plan_for(lifter, week)
  }

  @club.lifters.map(lifter => Program { person: lifter.person, plan: @plan_for(lifter, week) })
}

// Who is going to the meet in this week or a later one, and how. It's none if there's no meet.
pub fn Game.trip_for(self, week: Week) -> Trip? {
  if week == @week { return @trip }
  if @later_trips.get(week) is some(trip) { trip } else { trip_in(week) }
}

fn trip_in(week: Week) -> Trip? { Trip { meet: try meet_in(week) } }

pub fn Game.is_going(self, person: Person, week: Week) -> Bool {
  @trip_for(week)?.party.has(person) else false
}

pub fn Game.is_entered(self, person: Person) -> Bool { @trip?.party.has(person) else false }

pub fn Game.has_entries(self) -> Bool { @trip is some(trip) and not trip.party.is_empty() }

// Whether they're going to a meet in this week, and had one in the week before.
pub fn Game.is_back_to_back(self, lifter: Lifter, week: Week) -> Bool {
  if not @is_going(lifter.person, week) { return false }
  if week > @week { return @is_going(lifter.person, week - 1) }
  lifter.log[max(0, lifter.log.size - 7)..].any(entry => entry.activity == :competed)
}

// A later week is pencilled in.
pub fn Game.set_plan(edit self, person: Person, week: Week, plan: Plan) {
  claim @trip_for(week) == old @trip_for(week)
  claim every i, was in old @club.lifters {
    spec is_asked = was.person == person and old @can_plan(week)
    not (old self).is_sound()
      or @plan_for(@club.lifters[i], week)
        == (if is_asked { plan } else { (old self).plan_for(was, week) })
  }

  claim every i, was in old @club.lifters {
    spec is_asked = was.person == person and old @can_plan(week) and week != @week
    not (old self).is_sound()
      or @is_pencilled(@club.lifters[i], week) == (is_asked or (old self).is_pencilled(was, week))
  }

  claim if week != @week { changes_no_other_week(old self, self, week) }
  claim if week == @week and (old self).is_sound() { keeps_what_is_planned_ahead(old self, self) }

  // Only a change to this week, at home and not pencilled, replaces the usual plan, and only until
  // the first later week that's been made usual.
  claim every i, was in old @club.lifters {
    spec replaces = was.person == person
      and old @phase == :planning
      and week == @week
      and plan != was.plan
      and not was.is_pencilled
      and not old @is_entered(person)
    not (old self).is_sound() or every other: Week {
      @usual_for(@club.lifters[i], other)
        == (if replaces and not was.is_made_usual_by(other) {
          plan
        } else {
          (old self).usual_for(was, other)
        })
    }
  }

  if @can_plan(week) and edit @club.lifter(person) is some(lifter) {
    if week == @week { lifter.plan = plan } else { lifter.pencil(week, plan) }
  }
}

// Puts a pencilled week back to the usual plan, even if it has come.
pub fn Game.rub_out(edit self, person: Person, week: Week) {
  claim changes_no_other_week(old self, self, week) and @trip_for(week) == old @trip_for(week)
  claim every i, was in old @club.lifters {
    spec is_asked =
      was.person == person and old @phase == :planning and (old self).is_pencilled(was, week)
    not (old self).is_sound()
      or if is_asked {
        not @is_pencilled(@club.lifters[i], week)
          and @plan_for(@club.lifters[i], week) == (old self).usual_for(was, week)
      } else {
        @plan_for(@club.lifters[i], week) == (old self).plan_for(was, week)
      }
  }

  if @phase != :planning { return }
  if edit @club.lifter(person) is some(lifter) {
    if week == @week { lifter.rub_out_this_week() } else { lifter.rub_out_later_week(week) }
  }
}

// Any other week already has the usual plan.
pub fn Game.can_make_usual(self, lifter: Lifter, week: Week) -> Bool {
  @is_pencilled(lifter, week) or (week == @week and @is_entered(lifter.person))
}

// Whether a week's plan is already the usual one for the rest of the season.
pub fn Game.is_usual(self, lifter: Lifter, week: Week) -> Bool {
  not @is_pencilled(lifter, week)
    and @weeks_left().all(it => it < week or @usual_for(lifter, it) == @plan_for(lifter, week))
}

pub fn Game.make_usual(edit self, person: Person, week: Week) {
  // Nobody else's plans change, and nor do anyone's meets or travel.
  claim every other: Week { @trip_for(other) == old @trip_for(other) }
  claim every i, was in old @club.lifters {
    was.person == person or identical(@club.lifters[i], was)
  }

  // Nothing changes before that week.
  claim every other: Week {
    not @week <= other < week or has_same_plans(old self, self, other)
  }

  claim every i, was in old @club.lifters {
    spec is_asked = was.person == person
      and old @phase == :planning
      and ((old self).is_pencilled(was, week) or (week == @week and old @is_entered(person)))
    not (old self).is_sound()
      or if is_asked {
        has_made_usual(old self, self, was, @club.lifters[i], week)
      } else {
        identical(@club.lifters[i], was)
      }
  }

  if @phase != :planning or not @can_make_usual(@club.lifter(person) else return, week) { return }
  if edit @club.lifter(person) is some(lifter) {
    if week == @week { lifter.make_this_week_usual() } else { lifter.make_later_week_usual(week) }
  }
}

// Whether a week has kept its six days and lost its pencil, and they're the usual plan from then
// on, whether this week is spent at home or at a meet. Other pencilled weeks are as they were.
spec fn has_made_usual(before: Game, after: Game, was: Lifter, now: Lifter, week: Week) -> Bool {
  plan = before.plan_for(was, week)
  after.plan_for(now, week) == plan and every other: Week {
    is_pencilled = other != week and before.is_pencilled(was, other)
    after.is_pencilled(now, other) == is_pencilled
      and (not is_pencilled or after.plan_for(now, other) == before.plan_for(was, other))
      and (not week <= other <= last_week_of_season(week)
        or now.usual_plan(other, true) == now.usual_plan(other, false) == plan)
  }
}

// Enters a lifter for this week's meet or books them for a later one, or takes them out of it.
pub fn Game.set_going(edit self, person: Person, week: Week, is_going: Bool) {
  claim if old @can_plan(week) and old @club.has(person) and old @trip_for(week) is some(was) {
    @is_going(person, week) == (is_going and (was.party.has(person) or was.party.size < 3))
  }

  // Nobody else is entered or withdrawn, and they all travel as before.
  claim @trip_for(week)?.travel == old @trip_for(week)?.travel
  claim every other: Person {
    other == person or @is_going(other, week) == old @is_going(other, week)
  }

  // A booking changes nothing outside its own meet.
  claim if week != @week {
    changes_no_other_week(old self, self, week)
      and identical(@club, old @club)
      and keeps_the_usual_plans(old self, self)
  }

  claim if week == @week and (old self).is_sound() { keeps_what_is_planned_ahead(old self, self) }

  // This week keeps its six days. A withdrawal leaves them in pencil, unless they're the usual
  // ones.
  claim every i, was in old @club.lifters {
    spec is_withdrawn = was.person == person and old @is_entered(person) and not @is_entered(person)
    not (old self).is_sound()
      or @club.lifters[i].plan == was.plan
        and if is_withdrawn and was.plan != (old self).usual_for(was, @week) {
          @club.lifters[i].is_pencilled
        } else {
          identical(@club.lifters[i], was)
        }
  }

  // A withdrawal changes no later week, nor the usual plan that next season starts with.
  claim if not is_going and (old self).is_sound() {
    changes_no_other_week(old self, self, week) and keeps_the_usual_plans(old self, self)
  }

  if not @can_plan(week) or @club.lifter(person) is none { return }
  is_withdrawn = week == @week and @is_entered(person) and not is_going
  var trip = @trip_for(week) else return
  trip.set_going(person, is_going)
  @set_trip(week, trip)
  if is_withdrawn and edit @club.lifter(person) is some(lifter) { lifter.withdraw() }
}

pub fn Game.set_travel(edit self, week: Week, travel: Travel) {
  claim changes_no_other_week(old self, self, week) and identical(@club, old @club)
  claim if old @can_plan(week) and old @trip_for(week) is some(was) {
    @trip_for(week) == Trip { ..was, travel }
  }

  claim if week == @week and (old self).is_sound() { keeps_what_is_planned_ahead(old self, self) }

  if not @can_plan(week) { return }
  trip = @trip_for(week) else return
  @set_trip(week, Trip { ..trip, travel })
}

fn Game.set_trip(edit self, week: Week, take trip: Trip) {
  if week == @week { @trip = trip } else { @later_trips[week] = trip }
}

// What the season shows for this week is what `train` goes by.
pub proof fn this_week_is_as_shown(game: Game) {
  claim game.programs_for(game.week) == game.club.lifters.map(lifter => lifter.program())
  claim game.trip_for(game.week) == game.trip
}
