// As the camera rises, the next level's joints appear over the stones and group them. Then its
// tiles fill in, though the stones show faintly through them for a while.
import ./pavement { Level, top_level }

// `joints` and `fill` are opacities.
pub data Layer { key level: Level, joints: F64, fill: F64 }

// Goes evenly from 0 to 1, as `value` goes from `start` to `end`.
fn ramp(value: F64, start: F64, end: F64) -> F64 {
  ((value - start) / (end - start)).clamp(0.0, 1.0)
}

fn layer(level: Level, height: F64) -> Layer {
  if level == 0 { return Layer { level, joints: 1.0, fill: 1.0 } }
  above = height - F64(level)
  fill = 0.75 * ramp(above, -0.45, -0.1) + 0.25 * ramp(above, -0.1, 0.2)
  Layer { level, joints: ramp(above, -0.85, -0.6), fill }
}

// The layers that show from a height, lowest first.
pub fn seen_from(height: F64) -> List<Layer> {
  var seen = List<Layer>()
  for level in 0..=top_level {
    next = layer(level, height)
    if next.fill == 1.0 { seen.clear() }
    if next.joints > 0.0 { seen.push(next) }
  }

  seen
}

// A level can be held back from merging for this many levels' height.
pub const most_held = 2.3

// How solid a level is when it's held back from merging, so that more of it can be seen at once.
pub fn held_opacity(level: Level, height: F64) -> F64 {
  above = height - F64(level)
  if above < 0.0 { 0.0 } else { 1.0 - ramp(above, most_held, most_held + 0.1) }
}

pub fn seen_while_holding(level: Level, height: F64) -> List<Layer> {
  opacity = held_opacity(level, height)
  var seen: List<Layer> = if opacity < 1.0 { seen_from(height) } else { [] }
  if opacity > 0.0 { seen.push(Layer { level, joints: opacity, fill: opacity }) }
  seen
}
