// The meets of a season, and what it takes to get to them. Every season has the same calendar.
import json { Json }
import ./people { Person }
import ./scoreboard { Place }
import ./training { Journey }

pub const weeks_per_season = 12
pub const seasons = 3

// Weeks are counted from 0, across the whole career.
pub type Week = Int where 0 <= it < weeks_per_season * seasons

// These two count from 1, as people do.
pub fn season_of(week: Week) -> Int { week / weeks_per_season + 1 }
pub fn week_in_season(week: Week) -> Int { week % weeks_per_season + 1 }

pub type Hours = Int where 0 <= it <= 4

// `standard` is how far up the list of rivals the field starts.
pub table Meet | title: Str | week: u8 | hours_away: Hours | fee: u8 | standard: u8
    | prizes: [Size; 3] {
  church_hall | "Church Hall Open"  | 1  | 0 | 0  | 1 | [90, 50, 25]
  dockyard    | "Dockyard Cup"      | 3  | 1 | 15 | 2 | [220, 120, 60]
  market      | "Market Day Lift"   | 4  | 0 | 0  | 0 | [80, 45, 20]
  regionals   | "Regionals"         | 6  | 2 | 30 | 4 | [600, 320, 160]
  brewery     | "Brewery Shield"    | 7  | 1 | 15 | 3 | [260, 140, 70]
  seaside     | "Seaside Classic"   | 9  | 3 | 25 | 5 | [520, 280, 140]
  gala        | "Miners' Gala"      | 10 | 0 | 0  | 2 | [130, 70, 35]
  casino      | "Casino Cash Night" | 11 | 4 | 40 | 6 | [850, 420, 200]
  nationals   | "Nationals"         | 12 | 2 | 50 | 8 | [2000, 1100, 600]
}

pub Meet is Json

pub fn meet_in(week: Week) -> Meet? {
  Meet.all.first_where(meet => meet.week == week_in_season(week))
}

const rivals_per_meet = 5

pub fn Meet.rivals(self) -> List<Person> {
  people.rivals[@standard..Int(@standard) + rivals_per_meet]
}

// Only the first three places are paid.
pub fn Meet.prize(self, place: Place) -> Size { @prizes.get(place - 1) else 0 }

// A better place never pays less.
claim every meet: Meet {
  meet.prize(1) > meet.prize(2) > meet.prize(3) > meet.prize(4) == 0
}

pub table Travel | title: Str | fare_per_hour: u8 | strain_per_hour: u8 {
  van            | "Van"      | 4                 | 45
  train          | "Train"    | 14                | 20
  hotel          | "Hotel"    | 32                | 0
}

pub Travel is Json

pub fn Meet.fare(self, travel: Travel) -> Size { @hours_away * travel.fare_per_hour }
pub fn Meet.journey(self, travel: Travel) -> Journey { @hours_away * travel.strain_per_hour }

test "the calendar comes round again each season" {
  expect meet_in(0) == :church_hall and meet_in(1) is none
  expect meet_in(11) == :nationals and meet_in(35) == :nationals
  expect (season_of(11), week_in_season(11)) == (1, 12)
  expect (season_of(12), week_in_season(12)) == (2, 1)
}

test "the strongest rivals are at the Nationals" {
  expect Meet.nationals.rivals() == [:emeka, :runa, :jun, :magda, :viktor]
}

test "a club with no money still has meets to enter" {
  expect Meet.all.count(meet => meet.fee == 0 and meet.fare(:van) == 0) == 3
}
