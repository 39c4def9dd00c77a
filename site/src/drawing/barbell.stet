// A loaded bar, which bends under its plates.
import ../rules/card { Kilos, empty_bar }
import ./plates { Plate, plates_for }
import ./pose { Pose, plate_radius }

const half_length = 112.0
const sleeve_start = 70.0

// How far the ends hang below the middle. It's several times what real steel would do.
pub fn sag(pose: Pose, kilos: Kilos) -> F64 {
  hanging = F64(kilos - empty_bar) * 0.13 * pose.flex

  // Plates that are on the floor can't hang any lower.
  min(hanging, (pose.bar - plate_radius) / drop_at(sleeve_start, 1.0))
}

// How far below its middle the bar is, this far along.
pub fn drop_at(out: F64, sag: F64) -> F64 { sag * (out / half_length).powi(2) }

data Seat { plate: Plate, out: F64 }

fn seats(kilos: Kilos) -> List<Seat> {
  var out = sleeve_start, placed = List<Seat>()
  for plate in plates_for(kilos) {
    placed.push(Seat { plate, out: out + plate.width / 2.0 })
    out += plate.width + 0.4
  }

  placed
}

// Puts something on the bar, square to its curve.
fn placement(out: F64, sag: F64) -> Text {
  slope = 2.0 * drop_at(out, sag) / out
  "translate({out} {drop_at(out, sag)}) rotate({slope.atan().to_degrees()})"
}

pub view Barbell(pose: Pose, kilos: Kilos) {
  live bend = sag(pose, kilos)
  live loaded = seats(kilos)

  <g class="barbell" transform="translate(0 {-pose.bar})">
    <path
      class="bar"
      d="M {-half_length} {@bend} Q 0 {-@bend} {half_length} {@bend}"
      fill="none"
      stroke="#b9bec4"
      stroke-width="3.2"
      stroke-linecap="round"
    />
    for side in [-1, 1] {
      <g transform="scale({side} 1)">
        <rect
          x="-2"
          y="-4.5"
          width="4"
          height="9"
          rx="1"
          fill="#dfe3e6"
          transform={placement(sleeve_start - 2.2, @bend)}
        />
        for i, seat in @loaded key i {
          <rect
            class="plate"
            x={-seat.plate.width / 2.0}
            y={-seat.plate.radius}
            width={seat.plate.width}
            height={seat.plate.radius * 2.0}
            rx="1.8"
            fill={seat.plate.color}
            stroke="rgb(0 0 0 / 0.3)"
            stroke-width="0.6"
            transform={placement(seat.out, @bend)}
          />
        }
      </g>
    }
  </g>
}

test "a heavier bar bends more, and one on the floor is straight" {
  held = pose.overhead(:snatch, 86.0)
  expect sag(held, 20) == 0.0 and 0.0 < sag(held, 80) < sag(held, 120)
  expect sag(Pose { flex: 1.0 }, 120) == 0.0
}
