// The positions of a lifter, seen from the front. Distances are in centimeters, measured up from
// the floor and out from the middle.
import ../rules/card { Lift }

pub type Mood = calm | straining | glad | glum

pub const plate_radius = 22.5

pub data Point { out: F64, up: F64 }

pub data Pose {
  hips: F64 = 86.0,
  shoulders: F64 = 138.0,
  feet: F64 = 17.0,
  elbow: Point = Point { out: 32.0, up: 110.0 },
  hand: Point = Point { out: 33.0, up: 84.0 },
  bar: F64 = plate_radius,
  // How hard the bar is bent, where 1 is the bend of its own weight. It's negative as it whips up.
  flex: F64 = 0.0,
  mood: Mood = :calm,
}

pub const standing = Pose {}

pub const cheering = Pose {
  feet: 22.0,
  elbow: Point { out: 46.0, up: 152.0 },
  hand: Point { out: 48.0, up: 182.0 },
  mood: :glad,
}

pub const dejected = Pose {
  shoulders: 133.0,
  elbow: Point { out: 43.0, up: 112.0 },
  hand: Point { out: 21.0, up: 95.0 },
  mood: :glum,
}

pub const sitting = Pose {
  hips: 46.0,
  shoulders: 96.0,
  feet: 20.0,
  elbow: Point { out: 33.0, up: 72.0 },
  hand: Point { out: 26.0, up: 52.0 },
  mood: :glad,
}

fn grip(lift: Lift) -> F64 {
  if lift == :snatch { 52.0 } else { 32.0 }
}

// Holding the bar with straight arms, whether it's below the shoulders or above them.
fn straight_armed(lift: Lift, hips: F64, shoulders: F64, bar: F64, flex: F64) -> Pose {
  Pose {
    hips,
    shoulders,
    elbow: Point { out: (grip(lift) + 26.0) / 2.0, up: (shoulders + bar) / 2.0 },
    hand: Point { out: grip(lift), up: bar },
    bar,
    flex,
    mood: :straining,
  }
}

pub fn crouched(lift: Lift) -> Pose {
  Pose { ..straight_armed(lift, 46.0, 76.0, plate_radius, 0.0), mood: :calm }
}

// The middle of the bar has come up, and the plates haven't yet.
pub fn taking_the_strain(lift: Lift) -> Pose { straight_armed(lift, 52.0, 83.0, 29.0, 1.5) }

pub fn extended(lift: Lift) -> Pose {
  Pose { ..straight_armed(lift, 90.0, 145.0, 104.0, -0.5), elbow: Point { out: 48.0, up: 130.0 } }
}

pub fn overhead(lift: Lift, hips: F64, flex: F64 = 1.0, feet: F64 = 23.0) -> Pose {
  reach = if lift == :snatch { 52.0 } else { 58.0 }
  Pose { ..straight_armed(lift, hips, hips + 52.0, hips + 52.0 + reach, flex), feet }
}

// With the bar across the shoulders.
pub fn racked(hips: F64, flex: F64 = 1.0) -> Pose {
  shoulders = hips + 52.0
  Pose {
    ..straight_armed(:jerk, hips, shoulders, shoulders - 1.0, flex),
    feet: 22.0,
    elbow: Point { out: 41.0, up: shoulders - 22.0 },
  }
}

// The pose that's this fraction of the way to the next.
pub fn Pose.toward(self, next: Pose, fraction: F64) -> Pose {
  Pose {
    hips: mix(@hips, next.hips, fraction),
    shoulders: mix(@shoulders, next.shoulders, fraction),
    feet: mix(@feet, next.feet, fraction),
    elbow: @elbow.toward(next.elbow, fraction),
    hand: @hand.toward(next.hand, fraction),
    bar: mix(@bar, next.bar, fraction),
    flex: mix(@flex, next.flex, fraction),
    mood: next.mood,
  }
}

fn Point.toward(self, next: Point, fraction: F64) -> Point {
  Point { out: mix(@out, next.out, fraction), up: mix(@up, next.up, fraction) }
}

fn mix(from: F64, to: F64, fraction: F64) -> F64 { from + (to - from) * fraction }
