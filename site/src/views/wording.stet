// How measurements are put into words.
import ../rules/motion { Motion }
import ../rules/pavement { Pavement }
import ../rules/spot { Spot }

const compass_points: List<Text> = [
  "north", "northeast", "east", "southeast", "south", "southwest", "west", "northwest",
]

// Lengths are given to a tenth of a pace, so any that's less than this reads as 0.
pub const least_paces = 0.05

pub fn paces(length: F64) -> Text {
  if length >= 99.95 {
    return "{length.round().to_int_clamped().with_commas()} paces"
  }

  number = length.to_fixed(1)
  if number == "1.0" { return "1 pace" }
  "{number.strip_suffix(".0") else number} paces"
}

expect paces(1.618) == "1.6 paces" and paces(9.97) == "10 paces"
expect paces(103_682.4) == "103,682 paces" and paces(1.02) == "1 pace"
expect paces(least_paces) == "0.1 paces" and paces(least_paces - 1e-17) == "0 paces"

pub fn way(step: Spot) -> Text {
  "{paces(step.length())} {compass_points[(step.bearing() / 45.0).round().to_int_clamped() % 8]}"
}

expect way(Spot { x: 3.0, y: 4.0 }) == "5 paces southeast"
expect way(Spot { x: -0.1, y: -20.0 }) == "20 paces north"
expect way(Spot { x: -3.0, y: 4.0 }) == "5 paces southwest"
expect way(Spot { x: -2.0 }) == "2 paces west" and way(Spot { y: 2.0 }) == "2 paces south"

pub fn stones(on: Pavement, count: Int) -> Text {
  if on.level == 0 { count.with_noun("stone", "stones") } else { count.with_noun("tile", "tiles") }
}

pub fn facing(moved: Motion) -> Text {
  degrees = moved.degrees()
  turn = match degrees {
    0 => return if moved.is_mirrored { "Mirrored" } else { "Faces the same way" }
    180 => "180°"
    1..=179 => "{degrees}° right"
    else => "{-degrees}° left"
  }

  if moved.is_mirrored { "Mirrored, then {turn}" } else { "Turned {turn}" }
}

expect facing(Motion {}) == "Faces the same way"
expect facing(Motion { tenths: 1 }) == "Turned 36° right"
expect facing(Motion { is_mirrored: true, tenths: 8 }) == "Mirrored, then 72° left"
