// Whether the bar goes up, and what a coach can tell about that beforehand.
import ./body { Grams }
import ./card { Kilos, Lift, Outcome }
import ./chance { Luck, vary }
import ./people { Person }

// What a total comes to in one of its two lifts.
pub fn share(total: Grams, person: Person, lift: Lift) -> Grams {
  // It's their own percentage of it, to within a gram.
  spec percent = if lift == :snatch { person.snatch_percent } else { 100 - person.snatch_percent }
  claim (result * 100 - total * percent).abs() < 100

  snatch = total * person.snatch_percent / 100
  if lift == :snatch { snatch } else { total - snatch }
}

// On any one attempt, luck is worth at most this many parts in a thousand.
const attempt_spread = 20

pub fn judge(kilos: Kilos, ability: Grams, luck: Luck) -> Outcome {
  // Luck never costs a lift that's 2% inside someone's ability, or gives one that's over 2% beyond
  // it.
  claim if kilos * 1000 * 100 <= ability * 98 { result.is_good }
  claim if kilos * 1000 * 100 > ability * 102 { not result.is_good }

  match vary(ability, luck, attempt_spread) - kilos * 1000 {
    in_hand if in_hand >= 4000 => :easy
    in_hand if in_hand >= 1500 => :firm
    in_hand if in_hand >= 0 => :grind
    in_hand if in_hand >= -2000 => :near_miss
    else => :clear_miss
  }
}

// Calling a lighter bar, or arriving stronger, can never turn a good lift into a miss.
pub proof fn lighter_or_stronger_never_hurts(
  heavy: Kilos,
  light: Kilos,
  weak: Grams,
  strong: Grams,
  luck: Luck,
) {
  require light <= heavy and weak <= strong
  claim if judge(heavy, weak, luck).is_good { judge(light, strong, luck).is_good }
}

pub table Odds | title: Str {
  safe         | "Safe"
  likely       | "Likely"
  even         | "Toss-up"
  long_shot    | "Long shot"
  hopeless     | "Out of reach"
}

// What the warm-up says about a weight. It allows for its own error as well as for luck.
pub fn odds(kilos: Kilos, warm_up: Grams) -> Odds {
  grams = kilos * 1000
  if grams * 1000 <= warm_up * 970 { return :safe }
  if grams * 1000 <= warm_up * 994 { return :likely }
  if grams * 1000 <= warm_up * 1006 { return :even }
  if grams * 1000 <= warm_up * 1031 { return :long_shot }
  :hopeless
}

// As long as the warm-up is within 1% of the truth, "Safe" and "Out of reach" are never wrong.
pub proof fn odds_are_honest(kilos: Kilos, ability: Grams, warm_up: Grams, luck: Luck) {
  require (warm_up - ability).abs() * 100 <= ability + 200
  claim if odds(kilos, warm_up) == :safe { judge(kilos, ability, luck).is_good }
  claim if odds(kilos, warm_up) == :hopeless { not judge(kilos, ability, luck).is_good }
}

expect share(200_000, :ada, :snatch) == 90_000 and share(200_000, :ada, :jerk) == 110_000

test "an attempt looks as hard as it was" {
  outcomes = [96, 97, 100, 101, 103].map(kilos => judge(kilos, 100_000, 0))
  expect outcomes == [:easy, :firm, :grind, :near_miss, :clear_miss]
}

test "the odds worsen with the weight" {
  expect [97, 98, 100, 101, 103, 104].map(kilos => odds(kilos, 100_000))
    == [:safe, :likely, :even, :long_shot, :long_shot, :hopeless]
}
