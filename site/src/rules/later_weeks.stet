// Planning the rest of the season. What's planned for a week takes effect when that week comes.
part of game

// Whether a week is after this one, and in the same season.
pub fn Game.is_later(self, week: Week) -> Bool { @week < week <= last_week_of_season(@week) }

// From this week to the last of the season.
pub fn Game.weeks_left(self) -> List<Week> {
  List.filled_by(last_week_of_season(@week) - @week + 1, ahead => @week + ahead)
}

// Whether a lifter's plan for this week or a later one was pencilled in.
pub fn Game.is_pencilled(self, lifter: Lifter, week: Week) -> Bool {
  if week == @week { lifter.is_pencilled } else { lifter.pencilled.has(week) }
}

// A lifter's plan for this week or a later one.
pub fn Game.plan_for(self, lifter: Lifter, week: Week) -> Plan {
  if week == @week { return lifter.plan }
  lifter.pencilled.get(week) else lifter.usual_plan(@is_entered(lifter.person))
}

pub fn Game.programs_for(self, week: Week) -> List<Program> {
  @club.lifters.map(lifter => Program { person: lifter.person, plan: @plan_for(lifter, week) })
}

// Who is going to the meet in this week or a later one, and how. It's none if there's no meet.
pub fn Game.trip_for(self, week: Week) -> Trip? {
  if week == @week { return @trip }
  if @later_trips.get(week) is some(trip) { trip } else { trip_in(week) }
}

pub fn Game.is_going(self, person: Person, week: Week) -> Bool {
  @trip_for(week)?.party.has(person) else false
}

pub fn Game.pencil(edit self, person: Person, week: Week, plan: Plan) {
  if @phase != :planning or not @is_later(week) { return }
  if edit @club.lifter(person) is some(lifter) { lifter.pencilled[week] = plan }
}

// Puts a pencilled week back to the usual plan, even if it has come.
pub fn Game.rub_out(edit self, person: Person, week: Week) {
  if @phase != :planning { return }
  if edit @club.lifter(person) is some(lifter) {
    if week == @week { lifter.rub_out_this_week() } else { lifter.pencilled.swap_remove(week) }
  }
}

pub fn Game.set_booked(edit self, person: Person, week: Week, is_booked: Bool) {
  if @phase != :planning or not @is_later(week) or @club.lifter(person) is none { return }
  var trip = @trip_for(week) else return
  trip.set_going(person, is_booked)
  @later_trips[week] = trip
}

pub fn Game.book_travel(edit self, week: Week, travel: Travel) {
  if @phase != :planning or not @is_later(week) { return }
  trip = @trip_for(week) else return
  @later_trips[week] = Trip { ..trip, travel }
}
