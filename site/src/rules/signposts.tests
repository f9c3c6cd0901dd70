type Width = Int where 320 <= it <= 2000
type Height = Int where 170 <= it <= 1200

// There are up to seven signs. Once a visitor has wandered off, they all point much the same way.
type Scatter = List<(i8, i8)> where it.size <= 7

fn controls_in(frame: Spot) -> Rect {
  Rect { x: frame.x / 2.0 - 150.0, y: frame.y - 60.0, width: 300.0, height: 44.0 }
}

// A sign is 32 pixels wide.
fn disc_at(pixel: Spot) -> Rect {
  Rect { x: pixel.x - 16.0, y: pixel.y - 16.0, width: 32.0, height: 32.0 }
}

test "each sign is in the picture, is clear of others, and is on its target or points to it" (
  width: Width,
  height: Height,
  way: (i16, i16),
  scatter: Scatter,
) {
  frame = Spot { x: F64(width), y: F64(height) }
  middle = frame / 2.0 + Spot { x: F64(way.0), y: F64(way.1) }
  targets = scatter.map(((x, y)) => middle + Spot { x: F64(x), y: F64(y) } * 4.0)
  var taken: List<Rect> = [controls_in(frame)]
  signs = place(targets.map(pixel => Target { pixel }), frame, taken)
  for index, found in signs {
    sign = found else continue
    expect 16.0 <= sign.pixel.x <= frame.x - 16.0 and 16.0 <= sign.pixel.y <= frame.y - 16.0
    expect not taken.any(other => other.overlaps(disc_at(sign.pixel)))
    taken.push(disc_at(sign.pixel))
    distance = sign.pixel.distance_to(targets[index])
    if sign.bearing is some(bearing) {
      expect (sign.pixel + Spot.toward(bearing) * distance).distance_to(targets[index]) < 0.01
    } else {
      expect distance == 0.0
    }
  }

  // With no controls in the way, a sign is left out only for an earlier one that's on its spot.
  unhindered = place(targets.map(pixel => Target { pixel }), frame, [])
  for index, found in unhindered {
    expect found is not none
      or unhindered[..index].any(
        earlier => earlier is some(sign) and sign.pixel.distance_to(targets[index]) < 60.0
      )
  }
}

test "of two signs that are too close, the earlier is kept, and one that's left out takes no room" {
  frame = Spot { x: 800.0, y: 600.0 }
  is_first_signed = each(true, false)
  targets = [300.0, 330.0, 360.0, 396.0].map(x => Target {
    pixel: Spot { x, y: 200.0 },
    is_signed_in_view: is_first_signed or x > 300.0,
  })

  shown = place(targets, frame, []).filter_map(sign => sign?.pixel.x)
  expect shown == if is_first_signed { [300.0, 360.0, 396.0].list() } else { [330.0, 396.0].list() }
}

test "a sign that points doesn't cover a target that's meant to stay bare" {
  bare = Target { pixel: Spot { x: 750.0, y: 300.0 }, is_signed_in_view: false }
  far = Target { pixel: Spot { x: 2000.0, y: 300.0 } }
  expect place([bare, far], Spot { x: 800.0, y: 600.0 }, []).map(sign => sign?.pixel.x)
    == [none, some(700.0)]
}

test "a target that's under a cover is pointed to, even in the very middle" {
  (frame, pixel) = (Spot { x: 800.0, y: 600.0 }, Spot { x: 400.0, y: 300.0 })
  cover = Rect { x: 300.0, y: 250.0, width: 200.0, height: 100.0 }
  [some(sign)] = place([Target { pixel }], frame, [cover]) else panic("there's no sign")
  expect sign.bearing is not none and not cover.overlaps(disc_at(sign.pixel))
}
