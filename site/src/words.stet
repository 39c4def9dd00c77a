// How the page writes its numbers, days and meets.
import ./rules/body { whole_kilos }
import ./rules/budget { Shortfall }
import ./rules/calendar { Meet, Week, week_in_season }
import ./rules/rivals { FieldRange, field_range }

pub const weekdays: List<Text> = [
  "Monday", "Tuesday", "Wednesday", "Thursday", "Friday", "Saturday",
]

// A word for each level of a rate, from 1 to 5.
pub const speed_words: List<Text> = ["very slowly", "slowly", "steadily", "quickly", "very quickly"]

pub const tiring_words: List<Text> = [
  "very little", "a little", "as most do", "easily", "very easily",
]

pub const back_to_back = "Back to back: costs up to 7 kg of fitness."

pub fn dollars(amount: Int) -> Text { "${amount.with_commas()}" }

pub fn short_in_week(shortfall: Shortfall) -> Text {
  "{dollars(shortfall.amount)} short in week {week_in_season(shortfall.week)}"
}

pub fn kg(grams: Int) -> Text { "{whole_kilos(grams)} kg" }

pub fn kg_range(field: FieldRange) -> Text { "{field.weakest} to {field.strongest} kg" }

pub fn whereabouts(meet: Meet) -> Text {
  distance = if meet.hours_away == 0 {
    "A walk away"
  } else {
    "{meet.hours_away.with_noun("hour", "hours")} away"
  }

  if meet.fee == 0 {
    "{distance}, and free to enter."
  } else {
    "{distance}, and {dollars(meet.fee)} a lifter."
  }
}

pub fn meet_details(meet: Meet, week: Week) -> Text {
  "{whereabouts(meet)} The field totals about {kg_range(field_range(meet, week))}."
}

// A meet has at most eight places.
pub table ordinal(place: Int) -> Text {
  1    => "1st"
  2    => "2nd"
  3    => "3rd"
  else => "{place}th"
}

expect kg(180_499) == "180 kg" and kg(180_500) == "181 kg"
expect dollars(2000) == "$2,000"
