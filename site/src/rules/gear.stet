// What the club can buy, and what each purchase does.
import json { Json }

pub table Gear | title: Str | price: Size | work_bonus: u8 | care_bonus: u8 | extra_room: u8
    | effect: Str {
  laptop  | "Old laptop"       | 90   | 0  | 0 | 0 | "Finds the rates that fit a log best."
  rack    | "Squat rack"       | 120  | 12 | 0 | 0 | "Sessions build 12% more."
  sensor  | "Bar-speed sensor" | 180  | 0  | 0 | 0 | "Readings and warm-ups are twice as exact."
  ice_tub | "Ice tub"          | 260  | 0  | 2 | 0 | "2% more tiredness goes every night."
  bumpers | "Bumper plates"    | 420  | 14 | 0 | 0 | "Sessions build 14% more."
  arch    | "Railway arch"     | 700  | 0  | 0 | 1 | "Leave the garage, with room for a fifth lifter."
  blocks  | "Pulling blocks"   | 950  | 18 | 0 | 0 | "Sessions build 18% more."
  sauna   | "Sauna"            | 1300 | 0  | 4 | 0 | "4% more tiredness goes every night."
  hall    | "Old drill hall"   | 2000 | 10 | 0 | 1 | "Sessions build 10% more, with room for a sixth."
}

pub Gear is Json

const garage_room = 4

pub data Gym is Json { owned: List<Gear> = [] }

pub fn Gym.has(self, gear: Gear) -> Bool { @owned.has(gear) }

// What has to be bought before this can be. The garage has no space for the larger things.
pub table needed_before(gear: Gear) -> Gear? {
  :blocks or :sauna or :hall => some(:arch)
  else                       => none
}

// The percentage that equipment adds to the work in a session.
pub fn Gym.work_bonus(self) -> Int {
  claim 0 <= result <= 54

  Gear.all.sum(gear => if @has(gear) { Int(gear.work_bonus) } else { 0 })
}

// The extra percentage of tiredness that goes each night.
pub fn Gym.care_bonus(self) -> Int {
  claim 0 <= result <= 6

  Gear.all.sum(gear => if @has(gear) { Int(gear.care_bonus) } else { 0 })
}

// How many lifters can train here.
pub fn Gym.room(self) -> Int {
  garage_room + Gear.all.sum(gear => if @has(gear) { Int(gear.extra_room) } else { 0 })
}
