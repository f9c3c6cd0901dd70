import ./matching { counterpart }
import ./motion { facings }
import ./pavement { levels, top_level }
import ./plain { Chart, Tracing, Underlay }
import ./spot { Spot }

// Each way to lay a tile on one of its shape near a spot, with whether that's head on head.
fn layings(chart: Chart, from: Stone, near: Spot) -> List<(Tracing, Bool)> {
  var found = List<(Tracing, Bool)>()
  for to in chart.stones_near(near, 3.0) {
    for facing in facings {
      moving = facing.taking(chart.on.corners(from)[0], chart.on.corners(to)[0])
      reversed = facing.taking(chart.on.corners(from)[2], chart.on.corners(to)[0])
      for motion in [moving, reversed] {
        if counterpart(chart.on, motion, from) != to { continue }
        tracing = Tracing {
          from: chart.center([from]),
          to: chart.center([to]),
          is_mirrored: motion.is_mirrored,
          degrees: F64(motion.degrees()),
        }

        found.push((tracing, keeps_ways(chart.on, motion)))
      }
    }
  }

  found
}

test "on every level, two tiles have the same stones under them just when they lie head on head" {
  set_time_limit(120s)
  on = levels[each(1..=top_level)]
  chart = Chart.beside(on, on.stone_under(each(Spot {}, Spot { x: 9e11, y: -7e11 }) / on.side()))
  underlay = Underlay.of(chart)
  for from in chart.stones_near(Spot {}, 1.5) {
    spots = chart.outline(from) + [chart.center([from])]
    stones = spots.flat_map(spot => underlay.under(from, spot, 3.0))
    ways = layings(chart, from, Spot { x: 20.0 })
    expect Set.of(ways.map(way => way.1)).size == 2
    for (tracing, is_head_on_head) in ways {
      expect stones.all(stone => underlay.matches(tracing, stone)) == is_head_on_head
    }
  }
}
