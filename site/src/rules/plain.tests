// Slow, plain geometry in floats, to check the exact code against. It knows nothing of lanes or of
// motions, and only looks at where stones are drawn.
import ./pavement { Pavement }
import ./point { Point }
import ./spot { Spot }
import ./stone { Stone }

// A stone's corners, to a hundredth of a pace.
pub type Print = List<(Int, Int)>

pub fn print_of(outline: [Spot]) -> Print {
  outline
    .map(
      spot => (
        (spot.x * 100.0 + 0.123).floor().to_int_clamped(),
        (spot.y * 100.0 + 0.123).floor().to_int_clamped(),
      )
    )
    .sorted()
}

// A drawing of the pavement that's measured from `origin`. If that's close by, its floats are as
// precise a trillion paces out as they are at the start.
pub data Chart { on: Pavement, origin: Point = Point {} }

pub fn Chart.beside(on: Pavement, stone: Stone) -> Chart { Chart { on, origin: on.tip(stone) } }

pub fn Chart.outline(self, stone: Stone) -> List<Spot> {
  @on.corners(stone).map(corner => @on.spot_of(corner.minus(@origin)))
}

pub fn Chart.center(self, stones: [Stone]) -> Spot {
  middle_of(stones.flat_map(stone => @outline(stone)))
}

pub fn Chart.stones_near(self, middle: Spot, radius: F64) -> List<Stone> {
  @on.stones_near(middle + @origin.spot(), radius + 0.1)
    .filter(stone => @center([stone]).distance_to(middle) <= radius)
}

pub fn Chart.survey(self, middle: Spot, radius: F64) -> Map<Print, Stone> {
  Map.of(@stones_near(middle, radius), stone => (print_of(@outline(stone)), stone))
}

// Tracing paper that's lifted at `from`, flipped, turned, and put down at `to`.
pub data Tracing { from: Spot, to: Spot, is_mirrored: Bool, degrees: F64 }

pub fn Tracing.carry(self, spot: Spot) -> Spot {
  (across, down) = (spot.x - @from.x, spot.y - @from.y)
  x = if @is_mirrored { -across } else { across }
  (sine, cosine) = (@degrees.to_radians().sin(), @degrees.to_radians().cos())
  @to + Spot { x: x * cosine - down * sine, y: x * sine + down * cosine }
}

pub fn Tracing.print(self, chart: Chart, stone: Stone) -> Print {
  print_of(chart.outline(stone).map(spot => @carry(spot)))
}

pub fn middle_of(spots: [Spot]) -> Spot {
  var sum = Spot {}
  for spot in spots { sum += spot }
  sum / F64(spots.size)
}

// How far off each separate copy of these stones is, nearest first.
pub fn distances_to_copies(on: Pavement, stones: [Stone], reach: F64) -> List<F64> {
  chart = Chart.beside(on, stones[0])
  (middle, from, own) = (chart.center(stones), chart.center(stones[..1]), Set.of(stones))
  var spread = 0.0
  for stone in stones {
    spread = max(spread, chart.center([stone]).distance_to(middle))
  }

  laid = chart.survey(middle, reach + spread + 1.0)
  var copies = Map<List<Print>, F64>()
  for _, target in laid {
    to = chart.center([target])
    for way in 0..20 {
      tracing = Tracing { from, to, is_mirrored: way >= 10, degrees: 36.0 * F64(way) }
      if stones.all(
        stone => laid.get(tracing.print(chart, stone)) is some(it) and not own.has(it)
      ) {
        copies[stones.map(stone => tracing.print(chart, stone)).sorted()] =
          tracing.carry(middle).distance_to(middle)
      }
    }
  }

  copies.values().filter(distance => distance <= reach).sorted()
}
