import ./pavement { Level, ground, levels }
import ./plain

// These shares are known from the theory of the pattern, and are powers of 1 / φ.
test "there are just seven corners, and each is as common as it should be" {
  on = levels[each(0, 7, 24)]
  points = Set.of(on.stones_near(Spot { x: 5000.0 }, 26.0).flat_map(it => on.corners(it).list()))
    .keys()
    .filter(point => on.spot_of(point).distance_to(Spot { x: 5000.0 }) < 25.0)
  kinds = points.map(point => Junction { on, point }.corner())
  for index, share in [0.382, 0.236, 0.146, 0.090, 0.056, 0.056, 0.034] {
    expect (F64(kinds.count(kind => kind == Corner.all[index])) / F64(kinds.size)).is_near(
      share,
      0.006,
    )
  }
}

fn looks_the_same_turned(junction: Junction, radius: F64) -> Bool {
  (chart, middle) = (plain.Chart { on: junction.on }, junction.spot())
  tracing = plain.Tracing { from: middle, to: middle, is_mirrored: false, degrees: 72.0 }
  laid = chart.survey(middle, radius)
  laid.all((_, stone) => laid.has(tracing.print(chart, stone)))
}

test "each rosette has fivefold symmetry, which doesn't reach to the next size" {
  index = each(0..6)
  kind = Rosette.all[index]
  junction = find_nearest(:rosette(kind), ground, Spot {})
  expect junction.patch(:rosette(kind)).stones.size == [10, 30, 70, 250, 690, 1900][index]
  expect looks_the_same_turned(junction, kind.radius)
  if Rosette.all.get(index + 1) is some(next) {
    expect not looks_the_same_turned(junction, next.radius)
  }
}

test "every motif can be found, however far out" {
  motif = (corners + rosettes)[each(0..13)]
  expect find_nearest(motif, ground, Spot { x: -1e12, y: 1e12 }).motifs().has(motif)
}

test "the nearest junction to any spot is also the nearest of its kind" (
  level: Level,
  x: i16,
  y: i16,
) {
  spot = Spot { x: F64(x) * 0.37, y: F64(y) * 0.53 }
  junction = Junction.nearest(levels[level], spot)
  expect find_nearest(junction.motifs()[0], levels[level], spot) == junction
}

test "coming down on a Star finds a bigger rosette at each level, as the album says" {
  bud = find_nearest(:rosette(:bud), levels[5], Spot { x: 77.0 })
  for drop, kind in Rosette.all {
    on = levels[5 - drop]
    under = Junction.nearest(on, bud.spot() * (bud.on.side() / on.side()))
    expect under.motifs() == [:corner(:star), :rosette(kind)]
  }
}
