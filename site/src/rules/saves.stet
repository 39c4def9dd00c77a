// Reads a saved career. What an earlier version left out takes its default, so only one thing has
// to be converted: how the first version with "Make usual" recorded it.
part of game

pub fn read_save(text: Str) -> Game? {
  var game = try json.try_decode<Game>(text)
  if not text.contains("later_routines") { return game }

  older = try json.try_decode<OlderGame>(text)
  for at, was in older.club.lifters {
    for week in was.later_routines.keys().sorted() {
      if was.made_usual(week, game.week) is some(plan) {
        game.club.lifters[at].make_usual_from(week, plan)
      }
    }
  }

  game
}

// The part of such a save that's needed here, in its own words.
data OlderGame is Json { club: OlderClub }
data OlderClub is Json { lifters: List<OlderLifter> }

data OlderLifter is Json {
  plan: Plan,
  is_pencilled: Bool = false,
  routine: Plan,
  // A later week that was made usual has an entry, and so has the rest of its season.
  later_routines: Map<Week, LaterRoutine> = Map(),
}

// A change to this week's days, if it wasn't pencilled, marked every entry as replaced.
data LaterRoutine is Json { plan: Plan, is_replaced: Bool = false }

// The plan that was made usual in this later week, if any. The save doesn't say, so that's taken to
// be wherever an entry isn't just the week before's, carried on.
fn OlderLifter.made_usual(self, week: Week, now: Week) -> Plan? {
  entry = try @later_routines.get(week)
  is_carried_on = if week > now + 1 {
    @later_routines.get(week - 1) == entry
  } else {
    @is_left_from_this_week(entry, now)
  }

  if is_carried_on { none } else { entry.plan }
}

// This week has no entry to compare next week's with, since a plan whose week had come became the
// routine.
fn OlderLifter.is_left_from_this_week(self, entry: LaterRoutine, now: Week) -> Bool {
  // No entry outlasted its season.
  if week_in_season(now) == 1 or entry.plan != @routine { return false }

  // If this week has been changed, an entry without the mark was made since.
  is_changed = not @is_pencilled and @plan != @routine
  entry.is_replaced or not is_changed
}
