import ./pavement { Level, levels }
import ./twins { Search, round_patch }

type Move = drag(i16, i16) | zoom(i8, u8, u8) | resize(u8, u8)

fn after(before: Outlook, move: Move) -> Outlook {
  match move {
    :drag(x, y) => before.placed_like(before.camera.dragged(Spot { x: F64(x), y: F64(y) }))
    :zoom(power, x, y) =>
      before.placed_like(before.camera.zoomed(1.1.powi(power), Spot { x: F64(x), y: F64(y) }))
    :resize(x, y) => before.resized(Spot { x: F64(x) + 1.0, y: F64(y) + 1.0 } * 4.0)
  }
}

// Where a spot of the ground is drawn in a half.
fn pixel_in(split: Outlook, side: Side, spot: Spot) -> Spot {
  half = split.half(side)
  off_center = half.camera.lens(0).pixel_of(spot) - half.camera.frame / 2.0
  half.facing.apply_to_step(off_center) + split.camera.frame / 2.0
}

type Row = Int where 0 <= it < 6

test "after any moves, a corner and the one that it lands on are at the same point of the halves" (
  level: Level,
  row: Row,
  is_by_edge: Bool,
  moves: List<Move>,
) {
  on = levels[level]
  place = if is_by_edge { Spot { x: 1.0, y: -1.0 } * (1e12 / on.side() - 9.0) } else { Spot {} }
  patch = round_patch(level, place, 1.5)
  twin = Search(patch, 8.0).listed.get(row) else return
  var split = Outlook(Spot { x: 800.0, y: 600.0 })
      .split(Link.between(patch, twin.patch, twin.motion))
    else panic("both are within the edge")
  for move in moves {
    split = after(split, move)
    (mine, twins) = (split.half(:original).camera, split.half(:twin).camera)
    expect mine.center.is_within(1e12) and twins.center.is_within(1e12)

    // The motion is applied in whole numbers here, and a float is good to a thousandth of a pace.
    corner = on.tip(on.stone_under(mine.lens(level).center))
    here = pixel_in(split, :original, on.spot_of(corner) * on.side())
    there = pixel_in(split, :twin, on.spot_of(twin.motion.apply(corner)) * on.side())
    expect here.distance_to(there) / mine.scale() < 0.003
  }
}

fn split_by(link: Link) -> Outlook {
  Outlook(Spot { x: 800.0, y: 600.0 }).split(link) else panic("it's beyond the edge")
}

test "the twin's camera sees every corner of its half, however it's turned" {
  split = split_by(Link { from: Spot {}, to: Spot { x: 9.0 }, motion: motion.facings[each(0..20)] })
  half = split.half(:twin)
  for (x, y) in [(200.0, 300.0), (-200.0, 300.0), (200.0, -300.0), (-200.0, -300.0)] {
    seen = half.facing.inverse().apply_to_step(Spot { x, y }) * 2.0
    expect seen.x.abs() <= half.camera.frame.x + 1e-9 and seen.y.abs() <= half.camera.frame.y + 1e-9
  }
}

test "the halves are side by side, unless the picture is taller than wide" {
  split = split_by(Link { from: Spot {}, to: Spot { x: 9.0 }, motion: Motion {} })
  (size, corner) = each(
    (Spot { x: 500.0, y: 500.0 }, Spot { x: 250.0 }),
    (Spot { x: 500.0, y: 501.0 }, Spot { y: 250.5 }),
  )
  sized = split.resized(size)
  expect sized.half(:twin).corner == corner and sized.camera.frame == size - corner
  expect sized.corner_under(corner) == corner and sized.corner_under(corner * 0.99) == Spot {}
  expect sized.joined(:twin).camera.frame == size
    and sized.joined(:twin).corner_under(corner) == Spot {}
}

// East of the patch is 18° right of north at the twin.
const near_north_edge = Link {
  from: Spot { y: 2.0 - 1e12 },
  to: Spot { x: 9.0, y: 1.0 - 1e12 },
  motion: Motion { tenths: 8 },
}

test "a drag that meets the edge at the twin's end slides along it, and can come away again" {
  var split = split_by(near_north_edge)
  for _ in 0..100 { split = after(split, :drag(-1, 0)) }
  edge = split.half(:twin).camera.center
  expect edge.y.is_near(-1e12, 0.01) and edge.x.is_near(9.0 + 100.0 / 38.0 * 0.309, 0.02)
  expect after(split, :drag(38, 0)).half(:twin).camera.center.y.is_near(0.951 - 1e12, 0.01)
}

test "a drag that meets the edge at both ends goes as far as it can" {
  split = after(split_by(near_north_edge), :drag(-900, 900))
  expect split.half(:twin).camera.center.y.is_near(-1e12, 0.01)
}

test "there's no split if either center is beyond the edge" {
  (inside, outside) = (Spot { x: 1e12 }, Spot { x: 1e12 + 0.001 })
  (from, to) = (each(inside, outside), each(inside, outside))
  split =
    Outlook(Spot { x: 800.0, y: 600.0 }).split(Link { from, to, motion: Motion { tenths: 3 } })
  expect (split is not none) == (from == inside and to == inside)
}
