import ./motifs
import ./pavement { ground, levels }
import ./plain
import ./spot { Spot }

fn expect_same_as_tracing(patch: Patch) {
  expected = plain.distances_to_copies(patch.on, patch.stones, 14.0)
  search = Search(patch, 14.0)
  expect search.count == expected.size and search.count > 0
  distances = search.listed.map(twin => twin.patch.center.distance_to(patch.center))
  expect distances == distances.sorted() and distances[0].is_near(expected[0], 1e-6)
  stones = search.listed.flat_map(twin => twin.patch.stones)
  expect Set.of(stones).size == stones.size
  for twin in search.listed { expect_true_likeness(patch, twin) }
}

// This looks from the twin, where the code looks from the original.
fn expect_true_likeness(patch: Patch, twin: Twin) {
  (on, middle, radius) = (patch.on, twin.patch.center, twin.likeness.radius)
  tracing = plain.Tracing {
    from: patch.center,
    to: middle,
    is_mirrored: twin.motion.is_mirrored,
    degrees: 36.0 * F64(twin.motion.tenths),
  }

  traced = Set.of(on.stones_near(patch.center, radius + 3.0).map(stone => tracing.print(on, stone)))
  var nearest = F64.infinity()
  for stone in on.stones_near(middle, radius + 2.0) {
    outline = on.outline(stone)
    if traced.has(plain.print_of(outline)) { continue }
    if middle.is_inside(outline) { nearest = 0.0 }
    for step in 0..400 {
      (from, to) = (outline[step / 100], outline[(step / 100 + 1) % 4])
      nearest = min(nearest, middle.distance_to(from + (to - from) * F64(step % 100) / 100.0))
    }
  }

  expect nearest.is_near(radius, 0.005)
  expect on.stones_near(middle, radius - 1e-6).size
    <= twin.likeness.stone_count
    <= on.stones_near(middle, radius + 1e-6).size
}

test "the search finds the same twins as sliding tracing paper about" {
  (level, x, radius) =
    each((0, 0.0, 0.8), (0, 3.0, 1.5), (0, -900.0, 3.0), (1, 7.0, 2.0), (24, 50.0, 2.5))
  on = levels[level]
  expect_same_as_tracing(
    Patch.of(on, on.stones_near(Spot { x, y: 2.0 }, radius)) else panic("there's no patch")
  )
}

test "a lone stone has twins, and so do stones that don't touch" {
  stones = [0.0, 3.0, 7.0].map(x => ground.stone_under(Spot { x }))
  expect_same_as_tracing(Patch.of(ground, stones[..each(1, 3)]) else panic("there's no patch"))
}

test "a patch has no twin nearer than its own width" {
  patch = Patch.of(ground, ground.stones_near(Spot {}, 8.0)) else panic("there's no patch")
  expect Search(patch, 14.0).count == 0
}

test "there are twins at the farthest that the camera goes" {
  stones = ground.stones_near(Spot { x: 1e12, y: -1e12 }, 2.0)
  expect Search(Patch.of(ground, stones) else panic("there's no patch"), 30.0).count > 5
}

// A Star fits any other in ten ways, which aren't all as good.
test "the most alike twin is listed, and each faces the way that's most alike" {
  star = motifs.find_nearest(:corner(:star), ground, Spot {})
  search = Search(star.patch(:corner(:star)), 14.0)
  best = search.listed.max_by(twin => twin.likeness.radius) else panic("a Star has twins")
  laid = plain.survey(ground, star.spot(), best.likeness.radius + 16.0)
  points = ground.stones_near(star.spot(), 13.0).flat_map(stone => ground.corners(stone).list())
  for point in Set.of(points) {
    other = motifs.Junction { on: ground, point }
    if other == star or not other.motifs().has(:corner(:star)) { continue }
    rival =
      search.listed.first_where(it => it.patch.center.distance_to(other.spot()) < 0.01) else best
    for way in 0..20 {
      tracing = plain.Tracing {
        from: star.spot(),
        to: other.spot(),
        is_mirrored: way >= 10,
        degrees: 36.0 * F64(way),
      }

      around = ground.stones_near(star.spot(), rival.likeness.radius + 1.0)
      expect around.any(stone => not laid.has(tracing.print(ground, stone)))
    }
  }
}
