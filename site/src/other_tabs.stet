// Every tab saves the same career, so it may have moved on while a press waited or asked first.
// This says whether such a press still stands.
import ./rules/calendar { Week }
import ./rules/chance { Seed }

// One week of one career.
pub data Occasion { seed: Seed, week: Week }

// What this tab knows of the saves so far. A press keeps a copy from when it began. A leap is a
// save that takes the game to another occasion.
pub type SavesSeen { occasion: Occasion, saves_elsewhere: Int = 0, leaps_elsewhere: Int = 0 }

pub fn SavesSeen.new(occasion: Occasion) -> SavesSeen { SavesSeen { occasion } }

pub type Saver = this_tab | another_tab

pub fn SavesSeen.add(edit self, saver: Saver, occasion: Occasion) {
  if saver == :another_tab {
    @saves_elsewhere += 1
    if occasion != @occasion { @leaps_elsewhere += 1 }
  }

  @occasion = occasion
}

pub fn has_another_tab_saved(began: SavesSeen, now: SavesSeen) -> Bool {
  now.saves_elsewhere != began.saves_elsewhere
}

// What a press is about.
pub type Scope = one_week | whole_career

// Any press stands in the week in which it began. One that's about the whole career also outlasts
// the weeks that its own tab finishes.
pub fn still_stands(scope: Scope, began: SavesSeen, now: SavesSeen) -> Bool {
  now.occasion == began.occasion
    or (scope == :whole_career and now.leaps_elsewhere == began.leaps_elsewhere)
}
