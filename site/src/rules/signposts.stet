// A sign stands on what it names. If that's out of view, it stands at the edge and points the way.
import ./spot { Spot }

// Signs keep this many pixels from the edges, from the controls at the bottom, and from each other.
const margin = 36.0
const bottom_margin = 104.0
const gap = 40.0

pub data Signpost { pixel: Spot, bearing: F64? }

// `targets` are in pixels, and may be far outside the frame.
pub fn place(targets: [Spot], frame: Spot) -> List<Signpost> {
  claim result.size == targets.size

  middle = frame / 2.0
  var signs = List<Signpost>()
  for target in targets {
    way = target - middle
    room = middle - Spot { x: margin, y: if way.y > 0.0 { bottom_margin } else { margin } }
    overshoot = max(way.x.abs() / max(room.x, gap), way.y.abs() / max(room.y, gap))
    if overshoot <= 1.0 {
      signs.push(Signpost { pixel: target, bearing: none })
      continue
    }

    var pixel = middle + way / overshoot
    while signs.any(sign => sign.pixel.distance_to(pixel) < gap) {
      pixel -= way / way.length() * 4.0
    }

    signs.push(Signpost { pixel, bearing: way.bearing() })
  }

  signs
}

test "signs for targets that are out of view line up at the edge" {
  (near, far) = (Spot { x: 300.0, y: 200.0 }, Spot { x: 1128.0, y: 300.0 })
  expect place([near, far, far], Spot { x: 800.0, y: 600.0 }) == [
    Signpost { pixel: near, bearing: none },
    Signpost { pixel: Spot { x: 764.0, y: 300.0 }, bearing: 90.0 },
    Signpost { pixel: Spot { x: 724.0, y: 300.0 }, bearing: 90.0 },
  ]
}
