// The meets of a season, and what it takes to get to them. Every season has the same calendar.
import json { Json }
import ./people { Person }
import ./scoreboard { Place }
import ./training { Journey }

pub const weeks_per_season = 12
pub const seasons = 3

// Weeks are counted from 0, across the whole career.
pub type Week = Int where 0 <= it < weeks_per_season * seasons

// These two count from 1, as people do.
pub fn season_of(week: Week) -> Int { week / weeks_per_season + 1 }
pub fn week_in_season(week: Week) -> Int { week % weeks_per_season + 1 }

pub fn last_week_of_season(week: Week) -> Week { season_of(week) * weeks_per_season - 1 }

pub type Hours = Int where 0 <= it <= 4

// `standard` is how far up the list of rivals the field starts.
pub table Meet | title: Str | week: u8 | hours_away: Hours | fee: u8 | standard: u8
    | prizes: [Size; 5] {
  church_hall | "Church Hall Open"  | 1  | 0 | 0  | 1 | [90, 50, 30, 15, 10]
  dockyard    | "Dockyard Cup"      | 3  | 1 | 15 | 2 | [180, 100, 60, 35, 20]
  market      | "Market Day Lift"   | 4  | 0 | 0  | 0 | [70, 40, 20, 10, 5]
  regionals   | "Regionals"         | 6  | 2 | 30 | 4 | [500, 260, 140, 90, 60]
  brewery     | "Brewery Shield"    | 7  | 1 | 15 | 3 | [200, 110, 60, 35, 20]
  seaside     | "Seaside Classic"   | 9  | 3 | 25 | 5 | [440, 230, 130, 80, 50]
  gala        | "Miners' Gala"      | 10 | 0 | 0  | 2 | [100, 55, 30, 15, 10]
  casino      | "Casino Cash Night" | 11 | 4 | 40 | 6 | [700, 350, 180, 110, 70]
  nationals   | "Nationals"         | 12 | 2 | 50 | 8 | [2000, 1000, 550, 320, 180]
}

pub Meet is Json

pub fn meet_in(week: Week) -> Meet? {
  Meet.all.first_where(meet => meet.week == week_in_season(week))
}

const rivals_per_meet = 5

// Meets that charge a fee draw a stronger field each season. The free ones stay within a poor
// club's reach.
pub fn Meet.rivals(self, season: Int) -> List<Person> {
  claim result.size == 5 and result.all_distinct(person => person)
  claim every person in result { person.team != :ours }

  rise = if @fee == 0 { 0 } else { season - 1 }
  first = min(@standard + rise, people.rivals.size - rivals_per_meet)
  people.rivals[first..first + rivals_per_meet]
}

// Only the first five places are paid.
pub fn Meet.prize(self, place: Place) -> Size { @prizes.get(place - 1) else 0 }

// A better place never pays less.
pub proof fn higher_pays_more(meet: Meet, better: Place, worse: Place) {
  require better < worse
  claim meet.prize(better) >= meet.prize(worse)
}

pub table Travel | title: Str | fare_per_hour: u8 | strain_per_hour: u8 {
  van            | "Van"      | 4                 | 45
  train          | "Train"    | 14                | 20
  hotel          | "Hotel"    | 32                | 0
}

pub Travel is Json

pub fn Meet.fare(self, travel: Travel) -> Size { @hours_away * travel.fare_per_hour }
pub fn Meet.journey(self, travel: Travel) -> Journey { @hours_away * travel.strain_per_hour }

test "the calendar comes round again each season" {
  expect meet_in(0) == :church_hall and meet_in(1) is none
  expect meet_in(11) == :nationals and meet_in(35) == :nationals
  expect (season_of(11), week_in_season(11)) == (1, 12)
  expect (season_of(12), week_in_season(12)) == (2, 1)
}

test "the strongest rivals are at the Nationals" {
  expect Meet.nationals.rivals(each(1..=3)) == [:emeka, :runa, :jun, :magda, :viktor]
}

test "the Regionals get harder, and the church hall keeps its field" {
  expect Meet.regionals.rivals(1).last() == :emeka and Meet.regionals.rivals(3).last() == :jun
  expect Meet.church_hall.rivals(3) == Meet.church_hall.rivals(1)
}

test "a club with no money still has meets to enter" {
  expect Meet.all.count(meet => meet.fee == 0 and meet.fare(:van) == 0) == 3
}
