const far_corner = Spot { x: 999_999_999_999.0, y: -777_777_777_777.0 }

// These corners were worked out apart from this program, with sines and cosines.
test "stones lie where they always have" {
  expect ground.tip(Stone { shape: :thick, family: 0, first: 0, second: 0 })
    == Point { a: 1, b: 1, c: 1, d: 1 }
  expect ground.tip(Stone { shape: :thick, family: 4, first: 12, second: -7 })
    == Point { a: -19, b: -29, c: -15, d: 3 }
  expect ground.tip(Stone { shape: :thin, family: 3, first: -2027, second: 108 })
    == Point { a: 3214, b: 6278, c: 4959, d: 1079 }
  expect ground.tip(Stone {
    shape: :thin,
    family: 1,
    first: -200_000_000_000,
    second: 150_000_000_001,
  }) == Point { a: -216_311_896_063, b: -373_606_797_749, c: -254_508_497_186, d: -23_606_797_748 }

  expect levels[24].tip(Stone { shape: :thick, family: 2, first: 3_000_000, second: -1_234_567 })
    == Point { a: 2_671_908, b: 6_851_675, c: 6_763_005, d: 2_528_438 }
}

fn expect_covered_once(spot: Spot) {
  covering = ground.stones_near(spot, 3.0).filter(stone => spot.is_inside(ground.outline(stone)))
  expect covering == [ground.stone_under(spot)]
}

test "any spot is on just one stone" (x: i32, y: i32) {
  expect_covered_once(Spot { x: F64(x) * 0.137, y: F64(y) * 0.291 })
}

test "a tap just inside any corner of a stone is on that stone" {
  for stone in ground.stones_near(each(Spot {}, far_corner), 4.0) {
    for corner in ground.outline(stone) {
      expect ground.stone_under(corner + (ground.center(stone) - corner) * 0.01) == stone
    }
  }
}

test "each side is shared by just two stones, however far out" {
  middle = each(Spot {}, far_corner)
  var sides = Set<(Point, Point)>()
  stones = ground.stones_near(middle, 12.0)
  for stone in stones {
    corners = ground.corners(stone)
    for index in 0..4 { sides.add((corners[index], corners[(index + 1) % 4])) }
  }

  // Two stones on opposite banks of a side go along it in opposite directions.
  expect sides.size == stones.size * 4 and stones.size > 500
  for stone in ground.stones_near(middle, 10.0) {
    corners = ground.corners(stone)
    for index in 0..4 { expect sides.has((corners[(index + 1) % 4], corners[index])) }
  }
}

test "the stones near a spot are those that trying every address finds" {
  middle = Spot { x: 7.3, y: -4.1 }
  var expected = List<Stone>()
  for shape in Shape.all {
    for family in 0..5 {
      for first in -12..=12 {
        for second in -12..=12 { expected.push(Stone { shape, family, first, second }) }
      }
    }
  }

  radius = each(0.5, 3.0, 9.0, 15.0)
  expected.retain(stone => ground.center(stone).distance_to(middle) <= radius)
  expect ground.stones_near(middle, radius) == expected
}

// A missing stone would leave its neighbors with a bare side. The tracing-paper model relies on
// this, since it asks `stones_near` what there is to trace.
test "the stones of the widest search have no hole among them, and reach its rim" {
  set_time_limit(120s)
  (level, middle) = each((0, Spot {}), (0, far_corner), (24, Spot { x: -9e6, y: 9e6 }))
  (on, radius) = (levels[level], 260.0)
  stones = on.stones_near(middle, radius)
  var bare = Set<(Point, Point)>()
  for stone in stones {
    corners = on.corners(stone)
    for index in 0..4 {
      (from, to) = (corners[index], corners[(index + 1) % 4])
      if bare.has((to, from)) { bare.swap_remove((to, from)) } else { bare.add((from, to)) }
    }
  }

  expect stones.size > 260_000
  for (from, _) in bare {
    expect on.spot_of(from).distance_to(middle).is_near(radius, 1.0)
  }
}

test "a stone is one of two rhombuses, and is close to its crossing" (level: Level, stone: Stone) {
  on = levels[level]
  [a, b, c, d] = on.corners(stone)
  for side in [b.minus(a), c.minus(b), d.minus(c), a.minus(d)] {
    expect side.spot().length().is_near(1.0, 1e-9)
  }

  area = b.minus(a).spot().cross(c.minus(b).spot())
  expect area.is_near(if stone.shape == :thick { 0.9510565 } else { 0.5877853 }, 1e-6)
  expect on.center(stone).distance_to(on.rough_center(stone)) < most_stray
}

// A stone that a tile's side cuts in half has its center on that side.
test "a thick tile is two thick stones and a thin one, and a thin tile is one of each" {
  level = each(1..=top_level)
  (lower, upper) = (levels[level - 1], levels[level])
  for tile in upper.stones_near(Spot { x: 310.0, y: -47.0 }, 3.0) {
    outline = upper.outline(tile).map(spot => spot * (upper.side() / lower.side()))
    stones = lower.stones_near(outline[0], 4.0)
    corners = stones.flat_map(stone => lower.outline(stone))
    expect outline.all(spot => corners.any(corner => corner.distance_to(spot) < 1e-9))

    var halves = [0, 0]
    for stone in stones {
      depth = depth_inside(outline, lower.center(stone))
      halves[Int(stone.shape)] += if depth > 1e-9 { 2 } else if depth > -1e-9 { 1 } else { 0 }
    }

    expect halves == if tile.shape == :thick { [4, 2] } else { [2, 2] }
  }
}

test "the levels still line up with the ground a trillion paces out" {
  on = levels[each(1..=top_level)]
  for corner in on.outline(on.stone_under(far_corner / on.side())) {
    spot = corner * on.side()
    expect ground.outline(ground.stone_under(spot)).any(it => it.distance_to(spot) < 0.003)
  }
}

// A turn or a reflection reorders the offsets, and may negate them.
test "no level is symmetric, so every likeness fails somewhere" {
  offsets = levels[each(0..=top_level)].offsets
  (shift, stride, sign) = (each(0..5), each(1, 4), each(1, -1))
  moved =
    List.filled_by(5, family => (sign * offsets[(shift + stride * family) % 5]).floor_mod(spacing))
  expect (every family in 0..5 { moved[family] == offsets[family] })
    == (shift == 0 and stride == 1 and sign == 1)
}
