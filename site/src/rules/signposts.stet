// A sign stands on what it names. If that's out of view, it stands at the edge and points the way.
import ./spot { Spot }

// Signs keep this many pixels from the edges, from the controls at the bottom, and from each other.
const margin = 36.0
const bottom_margin = 104.0
const gap = 40.0

// Places for a sign are tried this many pixels apart.
const step = 4.0

pub data Signpost { pixel: Spot, bearing: F64? }

// `targets` are in pixels, and may be far outside the frame.
pub fn place(targets: [Spot], frame: Spot) -> List<Signpost> {
  claim result.size == targets.size

  var signs = List<Signpost>()
  for target in targets {
    if overshoot(target, frame) <= 1.0 {
      signs.push(Signpost { pixel: target, bearing: none })
    } else {
      pixel = free_place(target, frame, signs)
      signs.push(Signpost { pixel, bearing: (target - pixel).bearing() })
    }
  }

  signs
}

// How many times as far from the middle a pixel is as a sign may stand in that direction.
fn overshoot(pixel: Spot, frame: Spot) -> F64 {
  way = pixel - frame / 2.0
  room = frame / 2.0 - Spot { x: margin, y: if way.y > 0.0 { bottom_margin } else { margin } }
  max(way.x.abs() / max(room.x, gap), way.y.abs() / max(room.y, gap))
}

fn is_clear_of(signs: [Signpost], pixel: Spot) -> Bool {
  not signs.any(sign => sign.pixel.distance_to(pixel) < gap)
}

// Signs that point the same way queue up from the edge.
fn free_place(target: Spot, frame: Spot, signs: [Signpost]) -> Spot {
  way = target - frame / 2.0
  edge = frame / 2.0 + way / overshoot(target, frame)
  if is_clear_of(signs, edge) { return edge }

  var pixel = edge
  while not is_clear_of(signs, pixel) { pixel -= way / way.length() * step }
  if overshoot(pixel, frame) <= 1.0 { return pixel }

  // The picture is too small for the queue, so take the nearest place that's free, if there's one.
  places(frame).filter(place => is_clear_of(signs, place)).min_by(place => place.distance_to(edge))
    else edge
}

fn places(frame: Spot) -> List<Spot> {
  var found = List<Spot>()
  for row in 0..=(frame.y / step).to_int_clamped() {
    for column in 0..=(frame.x / step).to_int_clamped() {
      found.push(Spot { x: F64(column), y: F64(row) } * step)
    }
  }

  found.filter(pixel => overshoot(pixel, frame) <= 1.0)
}

test "signs for targets that are out of view line up at the edge" {
  (near, far) = (Spot { x: 300.0, y: 200.0 }, Spot { x: 1128.0, y: 300.0 })
  expect place([near, far, far], Spot { x: 800.0, y: 600.0 }) == [
    Signpost { pixel: near, bearing: none },
    Signpost { pixel: Spot { x: 764.0, y: 300.0 }, bearing: 90.0 },
    Signpost { pixel: Spot { x: 724.0, y: 300.0 }, bearing: 90.0 },
  ]
}
