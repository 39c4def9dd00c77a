// A lifter's training log, which is all that the coach has to go on.
import json { Json }
import ./body { Body, Dose, Grams, Rates, day_by_day }
import ./training { Activity, saturday }

part proofs/logbook

// One day. The reading is an estimate of the lifter's total, taken on the morning after.
pub data Entry is Json { activity: Activity, dose: Dose, reading: Grams, by_sensor: Bool = false }

// How far a reading can be from the truth, in parts in a thousand.
pub fn reading_spread(by_sensor: Bool) -> u8 {
  if by_sensor { 5 } else { 10 }
}

// The body that someone with these rates has after everything in the log.
pub fn body_after(rates: Rates, log: [Entry]) -> Body {
  Body {}.after_days(rates, log.map(entry => entry.dose))
}

// A log starts on a Monday, so every seventh entry is the same day of the week.
pub spec fn has_meets_only_on_saturdays(log: [Entry]) -> Bool {
  every day, entry in log { not entry.dose.is_all_out or day % 7 == saturday }
}

// On a Saturday morning, a lifter has 7 kg of wear if they competed the week before, and otherwise
// none.
pub proof fn wear_on_saturday(rates: Rates, log: [Entry]) {
  require has_meets_only_on_saturdays(log) and log.size % 7 == saturday
  claim body_after(rates, log).wear
    == (if log.size >= 7 and log[log.size - 7].dose.is_all_out { 7000 } else { 0 })

  wear_on_any_day(rates, log.map(entry => entry.dose))
}
