import ./pavement { ground, levels }
import ./plain
import ./spot { Spot }

fn expect_same_as_tracing(patch: Patch) {
  expected = plain.distances_to_copies(patch.on, patch.stones, 14.0)
  search = Search(patch, 14.0)
  expect search.count == expected.size and search.count > 0
  for index, twin in search.nearest {
    expect twin.patch.center.distance_to(patch.center).is_near(expected[index], 1e-6)
  }
}

test "the search finds the same twins as sliding tracing paper about" {
  (level, x, radius) =
    each((0, 0.0, 0.8), (0, 3.0, 1.5), (0, -900.0, 3.0), (1, 7.0, 2.0), (24, 50.0, 2.5))
  on = levels[level]
  expect_same_as_tracing(
    Patch.of(on, on.stones_near(Spot { x, y: 2.0 }, radius)) else panic("there's no patch")
  )
}

test "a lone stone has twins, and so do stones that don't touch" {
  stones = [0.0, 3.0, 7.0].map(x => ground.stone_under(Spot { x }))
  expect_same_as_tracing(Patch.of(ground, stones[..each(1, 3)]) else panic("there's no patch"))
}

test "a patch has no twin nearer than its own width" {
  patch = Patch.of(ground, ground.stones_near(Spot {}, 8.0)) else panic("there's no patch")
  expect Search(patch, 14.0).count == 0
}

test "there are twins at the farthest that the camera goes" {
  stones = ground.stones_near(Spot { x: 1e12, y: -1e12 }, 2.0)
  expect Search(Patch.of(ground, stones) else panic("there's no patch"), 30.0).count > 5
}
