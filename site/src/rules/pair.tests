import ./pavement { levels }
import ./plain { Chart, middle_of, print_of }
import ./twins { Search, round_patch, tracing_to }

// Whether a spot is in a shape, or within a hair of it.
fn touches(outline: [Spot], spot: Spot) -> Bool {
  middle = middle_of(outline)
  spot.is_inside(outline.map(corner => middle + (corner - middle) * 1.02))
}

test "in a stone, on a joint or at a corner, a pair is under the point, and is judged as a tracing is" {
  (level, place) = each((0, Spot {}), (3, Spot { x: 40.0 }), (0, Spot { x: 9e11, y: -9e11 }))
  on = levels[level]
  patch = round_patch(level, place, 1.5)
  chart = Chart.beside(on, patch.stones[0])
  var verdicts = Set<Bool>()
  for twin in Search(patch, 10.0).listed {
    link = Link.between(patch, twin.patch, twin.motion)
    tracing = tracing_to(twin, patch, chart)
    laid = chart.survey(tracing.to, 9.0)
    traced = Set.of(chart.stones_near(tracing.from, 9.0).map(stone => tracing.print(chart, stone)))
    for stone in chart.stones_near(tracing.from, 5.0) {
      corners = chart.outline(stone)
      for spot in [middle_of(corners), middle_of(corners[..2]), corners[0], corners[1]] {
        pair = Pair.at(on, link, spot + chart.origin.spot())
        (mine, twins) = (tracing.print(chart, pair.original), print_of(chart.outline(pair.twin)))
        expect touches(chart.outline(pair.original), spot)
        expect touches(chart.outline(pair.twin), tracing.carry(spot))
        expect pair.is_same == (mine == twins)
        expect pair.is_same == laid.has(mine) and pair.is_same == traced.has(twins)
        verdicts.add(pair.is_same)
      }
    }
  }

  expect verdicts.size == 2
}
