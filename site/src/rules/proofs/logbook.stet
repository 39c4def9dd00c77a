part of logbook

proof fn wear_on_any_day(rates: Rates, doses: [Dose]) {
  require every day, dose in doses { not dose.is_all_out or day % 7 == saturday }
  claim if day_by_day(Body {}, rates, doses) is some(body) { body.wear == wear_left(doses) }

  if doses.last() is some(last) {
    spec earlier = doses[..doses.size - 1]
    wear_on_any_day(rates, earlier)
    prove wear_left(doses)
        == (if last.is_all_out { 13_000 } else { max(0, wear_left(earlier) - 1000) }) by {
      cases doses.size % 7 == 6
    }

    if day_by_day(Body {}, rates, earlier) is some(before) {
      prove if before.after_day(rates, last) returns after { after.wear == wear_left(doses) }
    }
  }
}

// Only the last two Saturdays can have left any.
spec fn wear_left(doses: [Dose]) -> Int {
  nights = (doses.size + 1) % 7 + 1
  if was_all_out(doses, nights) { return 14_000 - nights * 1000 }
  if was_all_out(doses, nights + 7) { 7000 - nights * 1000 } else { 0 }
}

spec fn was_all_out(doses: [Dose], nights_ago: Int) -> Bool {
  1 <= nights_ago <= doses.size and doses[doses.size - nights_ago].is_all_out
}
