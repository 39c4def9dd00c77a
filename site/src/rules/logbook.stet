// A lifter's training log, which is all that the coach has to go on.
import json { Json }
import ./body { Body, Dose, Grams, Rates }
import ./training { Activity }

// One day. The reading is an estimate of the lifter's total, taken on the morning after.
pub data Entry is Json { activity: Activity, dose: Dose, reading: Grams }

// The body that someone with these rates has after everything in the log.
pub fn body_after(rates: Rates, log: [Entry]) -> Body {
  Body {}.after_days(rates, log.map(entry => entry.dose))
}
