import ./motifs
import ./pavement { Level, ground, levels }
import ./plain { Chart, Tracing, Underlay }
import ./spot { Spot }

pub fn round_patch(level: Level, middle: Spot, radius: F64) -> Patch {
  Patch.of(levels[level], levels[level].stones_near(middle, radius)) else panic("there's no patch")
}

// A trillion paces out, the search's own floats are a ten-thousandth of a pace apart.
fn blur_at(patch: Patch) -> F64 { max(1e-6, patch.center.length() * 1e-15) }

// Returns how many twins there are.
fn count_both_ways(patch: Patch, reach: F64) -> Int {
  expected = plain.distances_to_copies(patch.on, patch.stones, reach)
  search = Search(patch, reach)
  expect search.count == expected.size and search.listed.is_empty() == expected.is_empty()
  distances = search.listed.map(twin => twin.patch.center.distance_to(patch.center))
  expect distances == distances.sorted()
  if expected.first() is some(nearest) { expect distances[0].is_near(nearest, blur_at(patch)) }
  stones = search.listed.flat_map(twin => twin.patch.stones)
  expect Set.of(stones).size == stones.size
  for twin in search.listed { expect_true_likeness(patch, twin) }
  search.count
}

// Does as the twin's row says.
pub fn tracing_to(twin: Twin, patch: Patch, chart: Chart) -> Tracing {
  Tracing {
    from: chart.center(patch.stones),
    to: chart.center(twin.patch.stones),
    is_mirrored: twin.motion.is_mirrored,
    degrees: 36.0 * F64(twin.motion.tenths),
  }
}

// This looks from the twin, where the code looks from the original.
pub fn expect_true_likeness(patch: Patch, twin: Twin) {
  chart = Chart.beside(patch.on, patch.stones[0])
  tracing = tracing_to(twin, patch, chart)
  (home, middle, radius) = (tracing.from, tracing.to, twin.likeness.radius)
  traced = Set.of(chart.stones_near(home, radius + 3.0).map(stone => tracing.print(chart, stone)))
  var nearest = F64.infinity()
  for stone in chart.stones_near(middle, radius + 2.0) {
    outline = chart.outline(stone)
    if traced.has(plain.print_of(outline)) { continue }
    if middle.is_inside(outline) { nearest = 0.0 }
    for step in 0..400 {
      (from, to) = (outline[step / 100], outline[(step / 100 + 1) % 4])
      nearest = min(nearest, middle.distance_to(from + (to - from) * F64(step % 100) / 100.0))
    }
  }

  expect min(nearest, 128.0).is_near(radius, 0.005)
  expect (twin.likeness.to_first_difference is none) == (nearest >= 128.0)
  expect chart.stones_near(middle, radius - blur_at(patch)).size
    <= twin.likeness.stone_count
    <= chart.stones_near(middle, radius + blur_at(patch)).size
}

test "the search finds the same twins as sliding tracing paper about" {
  (level, x, radius) =
    each((0, 0.0, 0.8), (0, 3.0, 1.5), (0, -900.0, 3.0), (1, 7.0, 2.0), (24, 50.0, 2.5))
  expect count_both_ways(round_patch(level, Spot { x, y: 2.0 }, radius), 14.0) > 0
}

test "a lone stone has twins, and so do stones that don't touch" {
  stones = [0.0, 3.0, 7.0].map(x => ground.stone_under(Spot { x }))
  patch = Patch.of(ground, stones[..each(1, 3)]) else panic("there's no patch")
  expect count_both_ways(patch, 14.0) > 0
}

test "a patch has no twin nearer than its own width" {
  expect Search(round_patch(0, Spot {}, 8.0), 14.0).count == 0
}

test "twins and their likenesses are true far out, up to the farthest that the camera goes" {
  set_time_limit(120s)
  (level, x, y) = each((0, 1e12, -1e12), (0, -1e12, 7e11), (0, 3e6, 2e6), (9, -4e9, -1e10))
  expect count_both_ways(round_patch(level, Spot { x, y }, 2.0), 30.0) > 5
}

type Taps = List<(i8, i8)> where it.size <= 4

test "the twins and likenesses of any few stones, anywhere, are those that tracing finds" (
  level: Level,
  x: i32,
  y: i32,
  taps: Taps,
) {
  set_time_limit(120s)
  on = levels[level]
  middle = Spot { x: F64(x), y: F64(y) } * (465.0 / on.side())
  var stones = Set.of(on.stones_near(middle, 1.0))
  for (across, down) in taps {
    stones.add(on.stone_under(middle + Spot { x: F64(across), y: F64(down) } / 40.0))
  }

  _ = count_both_ways(Patch.of(on, stones.keys()) else panic("there's no patch"), 6.283)
}

// Tries the stones within so many paces of a point in each tile. `across` and `along` say how far
// that is along two of its sides.
pub fn expect_same_ground(patch: Patch, twin: Twin, across: F64, along: F64, paces: F64) {
  chart = Chart.beside(patch.on, patch.stones[0])
  (underlay, tracing) = (Underlay.of(chart), tracing_to(twin, patch, chart))
  for tile in patch.stones {
    edge = chart.outline(tile)
    spot = edge[0] + (edge[1] - edge[0]) * across + (edge[3] - edge[0]) * along
    stones = underlay.under(tile, spot, paces)
    expect not stones.is_empty() and stones.all(stone => underlay.matches(tracing, stone))
  }
}

test "up to level 7, every stone under a patch's tiles has its match in every twin" {
  set_time_limit(120s)
  patch = round_patch(each(1..=7), Spot { x: 7.0, y: 2.0 }, each(0.6, 1.0))
  found = twins_within(patch, 6.0)
  expect found.size > 5
  for twin in found { expect_same_ground(patch, twin, 0.5, 0.5, patch.on.side()) }
}

test "on any level, anywhere, the stones round any point in a tile have their matches in every twin" (
  level: Level,
  x: i32,
  y: i32,
  across: u8,
  along: u8,
) {
  set_time_limit(120s)
  middle = Spot { x: F64(x), y: F64(y) } * (465.0 / levels[level].side())
  patch = Patch.of(levels[level], [levels[level].stone_under(middle)]) else panic("it has a tile")
  for twin in twins_within(patch, 3.0) {
    expect_same_ground(patch, twin, F64(across) / 255.0, F64(along) / 255.0, 3.0)
  }
}

// These are the stones that fill the page tests' picture at height 0.5.
fn screenful() -> Patch {
  corners = [(-1.0, -1.0), (1.0, -1.0), (1.0, 1.0), (-1.0, 1.0)]
  Patch.inside(ground, corners.map(((x, y)) => Spot { x: 13.222 * x, y: 9.875 * y }))
    else panic("there's no patch")
}

test "a screenful of stones has the twins that tracing finds, at each reach" {
  set_time_limit(240s)
  (reach, count) = each((25.0, 0), (50.0, 10), (100.0, 53), (200.0, 229))
  expect screenful().stones.size == 647 and count_both_ways(screenful(), reach) == count
}

test "thousands of stones have the twins that tracing finds, near the start and far from it" {
  set_time_limit(240s)
  (middle, radius) = each((Spot {}, 36.0), (Spot { x: -1e12, y: -1e12 }, 22.0))
  expect count_both_ways(round_patch(0, middle, radius), 100.0) > 0
}

// The search starts from a patch's first stone, which here is far from its center.
test "a patch whose first stone is on its own has the twins that tracing finds" {
  set_time_limit(120s)
  stones = [ground.stone_under(Spot { x: 70.0 })] + ground.stones_near(Spot {}, 3.0)
  expect count_both_ways(Patch.of(ground, stones) else panic("there's no patch"), 25.0) > 0
}

// Each of these is beside a Star of level 10, which the pavement turns about for hundreds of paces.
test "a likeness runs past 128 sides, near the start and far from it" {
  set_time_limit(120s)
  patch = round_patch(0, Spot { x: each(-161.5, 983_934_955_184.6), y: -78.8 }, 2.6)
  twin = Search(patch, 8.0).listed.first_where(it => it.likeness.to_first_difference is none)
    else panic("every likeness failed")
  expect_true_likeness(patch, twin)
}

test "the list takes the nearest and the most alike by turns, and skips any that overlaps" {
  stones = ground.stones_near(Spot {}, 3.0)

  // These are a stone and a likeness, nearest first. The third and the last share a stone with an
  // earlier pick.
  rows = [
    (0, 1.0), (1, 2.0), (0, 3.0), (2, 4.0), (3, 5.0), (4, 60.0), (5, 80.0), (6, 50.0), (7, 70.0),
    (5, 75.0),
  ]
  found = rows.map(((index, radius)) => Twin {
    patch: Patch.of(ground, [stones[index]]) else panic("there's no patch"),
    motion: Motion {},
    likeness: Likeness { radius, stone_count: 0, to_first_difference: none },
  })

  expect shortlist(found, List.filled_by(found.size, index => index)) == [0, 1, 3, 5, 6, 8]
}

// A Star fits any other in ten ways, which aren't all as good.
test "the most alike twin is listed, and each faces the way that's most alike" {
  star = motifs.find_nearest(:corner(:star), ground, Spot {})
  search = Search(star.patch(:corner(:star)), 14.0)
  best = search.listed.max_by(twin => twin.likeness.radius) else panic("a Star has twins")
  chart = Chart { on: ground }
  laid = chart.survey(star.spot(), best.likeness.radius + 16.0)
  points = ground.stones_near(star.spot(), 13.0).flat_map(stone => ground.corners(stone).list())
  for point in Set.of(points) {
    other = motifs.Junction { on: ground, point }
    if other == star or not other.motifs().has(:corner(:star)) { continue }
    rival =
      search.listed.first_where(it => it.patch.center.distance_to(other.spot()) < 0.01) else best
    for way in 0..20 {
      tracing = plain.Tracing {
        from: star.spot(),
        to: other.spot(),
        is_mirrored: way >= 10,
        degrees: 36.0 * F64(way),
      }

      around = ground.stones_near(star.spot(), rival.likeness.radius + 1.0)
      expect around.any(stone => not laid.has(tracing.print(chart, stone)))
    }
  }
}
