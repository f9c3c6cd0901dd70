// Slow, plain geometry in floats, to check the exact code against. It knows nothing of lanes or of
// motions, and only looks at where stones are drawn.
import ./motifs { Junction }
import ./pavement { Pavement, ground }
import ./point { Point }
import ./spot { Spot }
import ./stone { Stone }

// A stone's corners, to a hundredth of a pace.
pub type Print = List<(Int, Int)>

pub fn print_of(outline: [Spot]) -> Print {
  outline
    .map(
      spot => (
        (spot.x * 100.0 + 0.123).floor().to_int_clamped(),
        (spot.y * 100.0 + 0.123).floor().to_int_clamped(),
      )
    )
    .sorted()
}

// A drawing of the pavement that's measured from `origin`. If that's close by, its floats are as
// precise a trillion paces out as they are at the start.
pub data Chart { on: Pavement, origin: Point = Point {} }

pub fn Chart.beside(on: Pavement, stone: Stone) -> Chart { Chart { on, origin: on.tip(stone) } }

pub fn Chart.outline(self, stone: Stone) -> List<Spot> {
  @on.corners(stone).map(corner => @on.spot_of(corner.minus(@origin)))
}

pub fn Chart.center(self, stones: [Stone]) -> Spot {
  middle_of(stones.flat_map(stone => @outline(stone)))
}

pub fn Chart.stones_near(self, middle: Spot, radius: F64) -> List<Stone> {
  @on.stones_near(middle + @origin.spot(), radius + 0.1)
    .filter(stone => @center([stone]).distance_to(middle) <= radius)
}

pub fn Chart.survey(self, middle: Spot, radius: F64) -> Map<Print, Stone> {
  Map.of(@stones_near(middle, radius), stone => (print_of(@outline(stone)), stone))
}

// Tracing paper that's lifted at `from`, flipped, turned, and put down at `to`.
pub data Tracing { from: Spot, to: Spot, is_mirrored: Bool, degrees: F64 }

pub fn Tracing.carry(self, spot: Spot) -> Spot {
  (across, down) = (spot.x - @from.x, spot.y - @from.y)
  x = if @is_mirrored { -across } else { across }
  (sine, cosine) = (@degrees.to_radians().sin(), @degrees.to_radians().cos())
  @to + Spot { x: x * cosine - down * sine, y: x * sine + down * cosine }
}

pub fn Tracing.print(self, chart: Chart, stone: Stone) -> Print {
  print_of(chart.outline(stone).map(spot => @carry(spot)))
}

pub fn middle_of(spots: [Spot]) -> Spot {
  var sum = Spot {}
  for spot in spots { sum += spot }
  sum / F64(spots.size)
}

// The stones on the ground beneath a chart. Its spots and outlines are in that chart's units.
pub data Underlay { tiles: Chart, stones: Chart }

// The two charts are measured from the same corner.
pub fn Underlay.of(tiles: Chart) -> Underlay {
  corner = Junction.nearest(ground, tiles.on.spot_of(tiles.origin) * tiles.on.side())
  Underlay { tiles, stones: Chart { on: ground, origin: corner.point } }
}

fn Underlay.outlines_near(self, spot: Spot, paces: F64) -> List<List<Spot>> {
  (side, above, below) = (@tiles.on.side(), @tiles.on.spot_of(Point {}), ground.spot_of(Point {}))
  @stones.stones_near((spot - above) * side + below, paces)
    .map(stone => @stones.outline(stone).map(corner => (corner - below) / side + above))
}

// The stones within so many paces of a spot that are under a tile, or that its edge cuts.
pub fn Underlay.under(self, tile: Stone, spot: Spot, paces: F64) -> List<List<Spot>> {
  edge = @tiles.outline(tile)
  @outlines_near(spot, paces)
    .filter(stone => stone.any(corner => (middle_of(stone) * 0.9 + corner * 0.1).is_inside(edge)))
}

// Whether the tracing lays this outline on a stone.
pub fn Underlay.matches(self, tracing: Tracing, outline: [Spot]) -> Bool {
  (moved, hair) = (outline.map(spot => tracing.carry(spot)), 0.001 / @tiles.on.side())
  @outlines_near(middle_of(moved), 0.1)
    .any(stone => moved.all(spot => stone.any(corner => corner.distance_to(spot) < hair)))
}

// The stones under these tiles. Above level 3 they're too many, so it's just those by the corners.
fn Underlay.sample(self, tiles: [Stone]) -> List<List<Spot>> {
  if @tiles.on == ground { return [] }
  tiles.flat_map(tile => @tiles.outline(tile).flat_map(corner => @under(tile, corner, 3.0)))
}

// How far off each separate copy of these stones is, nearest first. A copy of tiles has to have the
// same stones under them too.
pub fn distances_to_copies(on: Pavement, stones: [Stone], reach: F64) -> List<F64> {
  chart = Chart.beside(on, stones[0])
  (middle, from, own) = (chart.center(stones), chart.center(stones[..1]), Set.of(stones))
  var spread = 0.0
  for stone in stones {
    spread = max(spread, chart.center([stone]).distance_to(middle))
  }

  laid = chart.survey(middle, reach + spread + 1.0)
  underlay = Underlay.of(chart)
  beneath = underlay.sample(stones)
  var copies = Map<List<Print>, F64>()
  for _, target in laid {
    to = chart.center([target])
    for way in 0..20 {
      tracing = Tracing { from, to, is_mirrored: way >= 10, degrees: 36.0 * F64(way) }
      fits =
        stones.all(stone => laid.get(tracing.print(chart, stone)) is some(it) and not own.has(it))
      if fits and beneath.all(outline => underlay.matches(tracing, outline)) {
        copies[stones.map(stone => tracing.print(chart, stone)).sorted()] =
          tracing.carry(middle).distance_to(middle)
      }
    }
  }

  copies.values().filter(distance => distance <= reach).sorted()
}
