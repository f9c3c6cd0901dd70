import ./pavement { levels }

type Width = Int where 140 <= it <= 2000
type Height = Int where 140 <= it <= 1200
type LowLevel = Int where 0 <= it <= 10

// A patch may be long, or in pieces.
type Scatter = List<(i8, i8)> where 1 <= it.size <= 5

fn controls_in(frame: Spot) -> Rect {
  Rect { x: frame.x / 2.0 - 160.0, y: frame.y - 60.0, width: 320.0, height: 44.0 }
}

// Looks at spots all over the circle and along the stones' sides, one by one.
fn all_shows(camera: Camera, patch: Patch, radius: F64) -> Bool {
  (lens, controls) = (camera.lens(patch.on.level), controls_in(camera.frame))
  var spots = List<Spot>()
  for stone in patch.stones {
    corners = patch.on.outline(stone)
    for index, from in corners {
      side = corners[(index + 1) % 4] - from
      spots.append(List.filled_by(200, step => from + side * (F64(step) / 200.0)))
    }
  }

  for ring in 1..=20 {
    for degrees in 0..360 by 3 {
      spots.push(patch.center + Spot.toward(F64(degrees)) * (radius * F64(ring) / 20.0))
    }
  }

  spots
    .map(spot => lens.pixel_of(spot))
    .all(
      pixel => 0.0 <= pixel.x <= lens.frame.x
        and 0.0 <= pixel.y <= lens.frame.y
        and not (0.0 < pixel.x - controls.x < 320.0 and 0.0 < pixel.y - controls.y < 44.0)
    )
}

test "the circle and the patch show whole, and wouldn't from a level lower" (
  width: Width,
  height: Height,
  level: LowLevel,
  scatter: Scatter,
  halves: u8,
  is_tidy: Bool,
) {
  (on, frame, radius) = (levels[level], Spot { x: F64(width), y: F64(height) }, F64(halves) / 2.0)
  stones = scatter.map(((x, y)) => on.stone_under(Spot { x: F64(x), y: F64(y) } / 4.0))
  patch = Patch.of(on, stones) else panic("there's no patch")
  whole = Subject(Camera(frame), patch, radius, [controls_in(frame)]).whole(_ => is_tidy)
  expect whole.lens(level).pixel_of(patch.center).distance_to(frame / 2.0) < 1e-6
  expect all_shows(whole, patch, radius) and whole.height >= F64(level)

  // A piece may show beside the controls from below the patch's level, where the camera can't stop.
  if whole.height > F64(level) {
    lower = [whole.height - 1.0, max(whole.height - 1.0, F64(level))]
    expect not lower.all(it => all_shows(whole.at_height(it), patch, radius))
  }
}

test "a long patch in a wide picture is shown from no higher than its length calls for" {
  (on, frame) = (levels[0], Spot { x: 2000.0, y: 400.0 })
  patch = Patch.of(on, [-20.0, 20.0].map(x => on.stone_under(Spot { x }))) else panic("it's empty")
  expect Subject(Camera(frame), patch, 0.0, [controls_in(frame)]).whole(_ => true).height == 0.0
}

test "the camera stops at the top, and doesn't try to clear controls that are over the middle" {
  frame = Spot { x: 500.0, y: 100.0 }
  for (level, height) in [(0, 9.9), (20, 24.0)] {
    on = levels[level]
    patch = Patch.of(on, [on.stone_under(Spot {})]) else panic("there's no patch")
    whole = Subject(Camera(frame), patch, 120.0, [controls_in(frame)]).whole(_ => true)
    expect whole.height.is_near(height, 1e-9)
  }
}
