// Slow, plain geometry in floats, to check the exact code against. It knows nothing of lanes or of
// motions, and only looks at where stones are drawn.
import ./pavement { Pavement }
import ./spot { Spot }
import ./stone { Stone }

// A stone's corners, to a hundredth of a pace.
pub type Print = List<(Int, Int)>

pub fn print_of(outline: [Spot]) -> Print {
  outline
    .map(
      spot => (
        (spot.x * 100.0 + 0.123).floor().to_int_clamped(),
        (spot.y * 100.0 + 0.123).floor().to_int_clamped(),
      )
    )
    .sorted()
}

pub fn survey(on: Pavement, middle: Spot, radius: F64) -> Map<Print, Stone> {
  Map.of(on.stones_near(middle, radius), stone => (print_of(on.outline(stone)), stone))
}

// Tracing paper that's lifted at `from`, flipped, turned, and put down at `to`.
pub data Tracing { from: Spot, to: Spot, is_mirrored: Bool, degrees: F64 }

pub fn Tracing.carry(self, spot: Spot) -> Spot {
  (across, down) = (spot.x - @from.x, spot.y - @from.y)
  x = if @is_mirrored { -across } else { across }
  (sine, cosine) = (@degrees.to_radians().sin(), @degrees.to_radians().cos())
  @to + Spot { x: x * cosine - down * sine, y: x * sine + down * cosine }
}

pub fn Tracing.print(self, on: Pavement, stone: Stone) -> Print {
  print_of(on.outline(stone).map(spot => @carry(spot)))
}

pub fn middle_of(spots: [Spot]) -> Spot {
  var sum = Spot {}
  for spot in spots { sum += spot }
  sum / F64(spots.size)
}

// How far off each separate copy of these stones is, nearest first.
pub fn distances_to_copies(on: Pavement, stones: [Stone], reach: F64) -> List<F64> {
  middle = middle_of(stones.map(stone => on.center(stone)))
  laid = survey(on, middle, reach + 6.0)
  var copies = Map<List<Print>, F64>()
  for _, target in laid {
    for way in 0..20 {
      tracing = Tracing {
        from: on.center(stones[0]),
        to: on.center(target),
        is_mirrored: way >= 10,
        degrees: 36.0 * F64(way),
      }

      if stones.all(
        stone => laid.get(tracing.print(on, stone)) is some(it) and not stones.has(it)
      ) {
        copies[stones.map(stone => tracing.print(on, stone)).sorted()] =
          tracing.carry(middle).distance_to(middle)
      }
    }
  }

  copies.values().filter(distance => distance <= reach).sorted()
}
