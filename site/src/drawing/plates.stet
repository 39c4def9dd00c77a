// How a bar is loaded.
import ../rules/card { Kilos, empty_bar }

// `pair` is what two of them weigh in kilograms. The sizes are in centimeters.
pub table Plate | pair: u8 | color: Literal | radius: F64 | width: F64 {
  red           | 50       | "#d63c30"      | 22.5        | 9.0
  blue          | 40       | "#2f6fc4"      | 22.5        | 8.0
  yellow        | 30       | "#f0b92f"      | 22.5        | 7.0
  green         | 20       | "#35965c"      | 22.5        | 6.0
  white         | 10       | "#ece6da"      | 12.5        | 3.6
  small_red     | 5        | "#d63c30"      | 10.5        | 3.0
  small_blue    | 4        | "#2f6fc4"      | 9.5         | 3.0
  small_yellow  | 3        | "#f0b92f"      | 8.5         | 2.8
  small_green   | 2        | "#35965c"      | 8.0         | 2.6
  small_white   | 1        | "#ece6da"      | 7.0         | 2.4
}

// The plates on each end, from the inside out.
pub fn plates_for(kilos: Kilos) -> List<Plate> {
  claim empty_bar + result.sum(plate => Int(plate.pair)) == kilos

  var plates = List<Plate>(), left = kilos - empty_bar
  while left > 0 {
    invariant left >= 0 and empty_bar + plates.sum(plate => Int(plate.pair)) + left == kilos

    heaviest = Plate.all.first_where(plate => plate.pair <= left) else panic("one pair weighs 1 kg")
    plates.push(heaviest)
    left -= heaviest.pair
  }

  plates
}

expect plates_for(20).is_empty()
expect plates_for(126) == [:red, :red, :small_red, :small_white]
