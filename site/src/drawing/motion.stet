// An attempt as it plays out. How fast the bar moves shows how near the limit it was.
import ../rules/card { Lift, Outcome }
import ./pose {
  Pose, cheering, crouched, dejected, extended, overhead, racked, standing, taking_the_strain,
}

// The lifter takes this many seconds to get from the pose before to this one.
data Move { seconds: F64, to: Pose }

pub type Motion { effort: List<Move>, reaction: List<Move> }

pub fn Motion.new(lift: Lift, outcome: Outcome) -> Motion {
  ending = if outcome.is_good { cheering } else { dejected }
  Motion {
    effort: pull(lift, outcome) + if lift == :snatch { snatch(outcome) } else { jerk(outcome) },
    reaction: [
      Move { seconds: 0.3, to: ending },
      Move { seconds: 0.12, to: Pose { ..ending, bar: 33.0, flex: -0.6 } },
      Move { seconds: 0.14, to: ending },
      Move { seconds: 0.75, to: ending },
    ],
  }
}

table seconds_to_stand(outcome: Outcome) -> F64 {
  :easy => 0.35
  :firm => 0.65
  else  => 1.3
}

fn pull(lift: Lift, outcome: Outcome) -> List<Move> {
  [
    Move { seconds: 0.35, to: crouched(lift) },
    Move { seconds: 0.3, to: taking_the_strain(lift) },
    Move { seconds: if outcome == :clear_miss { 0.7 } else { 0.35 }, to: extended(lift) },
  ]
}

fn snatch(outcome: Outcome) -> List<Move> {
  if outcome == :clear_miss { return [] }

  caught = Move { seconds: 0.22, to: overhead(:snatch, 36.0, flex: 1.7) }
  settled = Move { seconds: 0.18, to: overhead(:snatch, 39.0, flex: 0.8) }
  if outcome == :near_miss {
    stalled = Move { seconds: 0.8, to: overhead(:snatch, 56.0, flex: 1.2) }
    return [caught, settled, stalled, Move { seconds: 0.3, to: overhead(:snatch, 44.0, flex: 1.5) }]
  }

  [caught, settled, Move { seconds: seconds_to_stand(outcome), to: overhead(:snatch, 86.0) }]
    + hold(:snatch)
}

fn jerk(outcome: Outcome) -> List<Move> {
  caught = Move { seconds: 0.22, to: racked(36.0, flex: 1.7) }
  if outcome == :clear_miss {
    return [caught, Move { seconds: 0.6, to: racked(44.0, flex: 1.2) }]
  }

  driven = [
    caught,
    Move { seconds: seconds_to_stand(outcome), to: racked(86.0, flex: 0.6) },
    Move { seconds: 0.25, to: racked(86.0) },
    Move { seconds: 0.22, to: racked(70.0, flex: 1.8) },
    Move { seconds: 0.2, to: overhead(:jerk, 68.0, flex: -0.3, feet: 36.0) },
    Move { seconds: 0.2, to: overhead(:jerk, 64.0, flex: 1.4, feet: 36.0) },
  ]
  if outcome == :near_miss { return driven }
  driven[..] + [Move { seconds: 0.35, to: overhead(:jerk, 86.0) }] + hold(:jerk)
}

// The bar quivers overhead until the referees are satisfied.
fn hold(lift: Lift) -> List<Move> {
  [0.7, 1.2, 1.0].map(flex => Move { seconds: 0.13, to: overhead(lift, 86.0, flex: flex) })
}

// When the referees' lights come on.
pub fn Motion.decided_at(self) -> F64 { @effort.sum(move => move.seconds) }

pub fn Motion.ends_at(self) -> F64 { @decided_at() + @reaction.sum(move => move.seconds) }

pub fn Motion.pose_at(self, seconds: F64) -> Pose {
  var from = standing, left = seconds
  for move in @effort + @reaction {
    if left < move.seconds { return from.toward(move.to, eased(left / move.seconds)) }
    left -= move.seconds
    from = move.to
  }

  from
}

fn eased(fraction: F64) -> F64 { fraction * fraction * (3.0 - 2.0 * fraction) }

test "only a good lift is held overhead on straight legs, and every bar ends on the floor" (
  lift: Lift,
  outcome: Outcome,
) {
  motion = Motion(lift, outcome)
  judged = motion.pose_at(motion.decided_at())
  expect (judged.bar > 180.0 and judged.hips > 85.0) == outcome.is_good
  expect motion.pose_at(motion.ends_at()).bar == pose.plate_radius
}

test "a grind takes longer than an easy lift" (lift: Lift) {
  expect Motion(lift, :easy).decided_at() < Motion(lift, :grind).decided_at()
}
