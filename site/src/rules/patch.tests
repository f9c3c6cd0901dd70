import ./pavement { ground }

fn ring(middle: Spot, radius: F64, degrees: F64) -> List<Spot> {
  List.filled_by(720, i => middle + Spot.toward(F64(i) * degrees / 720.0) * radius)
}

test "an outline takes the same stones whichever way it goes round, and however often" {
  middle = Spot { x: 5.0, y: -2.0 }
  patch = Patch.inside(ground, ring(middle, 3.0, each(360.0, -360.0, 720.0)))
  expect patch?.stones == ground.stones_near(middle, 3.0)
}

test "a dot or a straight line outlines nothing" {
  expect Patch.inside(ground, []) is none
  expect Patch.inside(ground, [Spot {}, Spot { x: 4.0 }, Spot { x: 9.0 }]) is none
}

test "two stones side by side have a rim of six sides, and come out one at a time" {
  one = ground.stone_under(Spot {})
  [a, b, ..] = ground.outline(one) else panic("a stone has four corners")
  other = ground.stone_under((a + b) * 0.55 - ground.center(one) * 0.1)
  pair = Patch.of(ground, [one])?.toggled(other) else panic("there's no patch")
  expect pair.stones == [one, other] and pair.rim().size == 6
  expect pair.toggled(one)?.stones == [other]
  expect pair.toggled(one)?.toggled(other) is none
}
