import ./pavement { Pavement }
import ./point { Point }
import ./spot { Spot }
import ./stone { Stone }

// Some stones of one level. They needn't touch. All of them are within `radius` of `center`.
pub type Patch {
  pub readonly on: Pavement,
  pub readonly stones: List<Stone>,
  pub readonly center: Spot,
  pub readonly radius: F64,
}
  claim not @stones.is_empty()

pub fn Patch.of(on: Pavement, take stones: List<Stone>) -> Patch? {
  claim (result is none) == stones.is_empty()
  claim if result is some(patch) { patch.on == on and patch.stones == stones }

  if stones.is_empty() { return none }
  (center, radius) = circle_round(stones.map(stone => on.center(stone)))
  Patch { on, stones, center, radius: radius + 1.0 }
}

// The stones whose centers are inside an outline.
pub fn Patch.inside(on: Pavement, outline: [Spot]) -> Patch? {
  if outline.size < 3 { return none }
  (center, radius) = circle_round(outline)
  Patch.of(on, on.stones_near(center, radius).filter(stone => on.center(stone).is_inside(outline)))
}

pub fn Patch.plus(self, stone: Stone) -> Patch {
  claim result.on == @on and result.stones == @stones + [stone]

  Patch.of(@on, @stones + [stone]) else panic("it has a stone")
}

// Adds a stone, or takes it out if it's already in.
pub fn Patch.toggled(self, stone: Stone) -> Patch? {
  Patch.of(
    @on,
    if @stones.has(stone) { @stones.filter(it => it != stone) } else { @stones + [stone] },
  )
}

pub fn Patch.has_corner_near(self, spot: Spot, distance: F64) -> Bool {
  @center.distance_to(spot) < @radius + distance
    and @stones.any(stone => @on.outline(stone).any(corner => corner.distance_to(spot) < distance))
}

// The sides that have the patch on only one bank.
pub fn Patch.rim(self) -> List<(Point, Point)> {
  var sides = List<(Point, Point)>()
  for stone in @stones {
    corners = @on.corners(stone)
    for index in 0..4 { sides.push((corners[index], corners[(index + 1) % 4])) }
  }

  all_sides = Set.of(sides)
  sides.filter(((from, to)) => not all_sides.has((to, from)))
}

fn circle_round(spots: [Spot]) -> (Spot, F64) {
  // Measuring from the first spot keeps the sum small, and so precise, far from the origin.
  var sum = Spot {}
  for spot in spots { sum += spot - spots[0] }
  center = spots[0] + sum / F64(spots.size)

  var radius = 0.0
  for spot in spots { radius = max(radius, spot.distance_to(center)) }
  (center, radius)
}
