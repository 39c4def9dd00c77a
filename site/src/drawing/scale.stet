// Where a day and a weight go in a chart. The log's chart and the season's share this.

pub const left = 30.0
pub const right = 474.0
pub const top = 16.0
pub const bottom = 158.0

// The picture has this many days across it, and runs from `low` to `high` kilograms.
pub type Scale { days: Int, low: Int, high: Int, step: Int }

pub fn scale_for(grams: [Int], days: Int) -> Scale {
  (least, most) = (grams.min() else 0, grams.max() else 0)
  step = if most - least > 60_000 { 20 } else if most - least > 25_000 { 10 } else { 5 }
  low = least.floor_div(step * 1000) * step
  Scale { days, low, high: (most.floor_div(step * 1000) + 1) * step, step }
}

// Where the morning after this many days is.
pub fn Scale.x(self, days: Int) -> F64 {
  (left + (right - left) * F64(days) / F64(@days)).round_to(1)
}

pub fn Scale.y(self, grams: Int) -> F64 {
  (bottom - (bottom - top) * (F64(grams) / 1000.0 - F64(@low)) / F64(@high - @low)).round_to(1)
}

// The points of a line whose first value is for the morning after day `first`, counting from 0.
pub fn Scale.points(self, first: Int, grams: [Int]) -> List<Text> {
  List.filled_by(grams.size, i => "{@x(first + i + 1)},{@y(grams[i])}")
}

pub view Gridlines(scale: Scale) {
  for kilos in scale.low..=scale.high by scale.step {
    <line class="grid" x1={left} x2={right} y1={scale.y(kilos * 1000)} y2={scale.y(kilos * 1000)}/>
    <text class="tick" x={left - 5.0} y={scale.y(kilos * 1000) + 3.5}>{kilos}</text>
  }
}
