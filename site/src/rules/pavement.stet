// The pavement is laid by de Bruijn's method. Think of each lane as a straight line, so that a
// family is a set of evenly spaced parallels, and the five make a grid. Where two lines cross, ask
// which line of each family was passed last. Those five numbers count the paces to a corner of that
// crossing's stone. Nothing is stored, so a stone depends on its address alone.
import ./bounds
import ./golden { Golden }
import ./grid
import ./point { Direction, Point, paces }
import ./spot { Spot }
import ./stone { Lane, Shape, Stone, last_inner_lane }

// The lines of a family are this many notches apart.
pub const spacing = 55

// On the ground, a family's lanes are this many paces apart, on average.
const lane_gap = 2.5

// A stone's center is always within this many paces of its lines' crossing.
const most_stray = 1.4

pub type Offset = Int where 0 < it < spacing

pub const top_level = 24

// Level 0 is the stones on the ground, and each level's tiles are φ times as wide as the last's.
pub type Level = Int where 0 <= it <= top_level

// Every level is a pavement in its own right, and measures in the sides of its own tiles. Each
// family's lines are shifted back by its offset, in notches.
pub type Pavement { pub readonly level: Level, pub readonly offsets: [Offset; 5] }
  // The offsets add up to a whole number of spacings, which makes the pattern Penrose's.
  claim @offsets.sum() % spacing == 0

// No offset is zero, so three lines never meet. And they're lopsided, so the plaza as a whole has
// no symmetry.
pub const ground = Pavement { level: 0, offsets: [16, 1, 11, 21, 6] }
pub const levels: List<Pavement> = stack_levels()

// De Bruijn showed that adding each offset's two neighbors gives the grid of the larger tiles.
fn stack_levels() -> List<Pavement> {
  var stack: List<Pavement> = [ground]
  for level in 1..=top_level {
    [a, b, c, d, e] = stack[level - 1].offsets
    offsets: [Offset; 5] = [
      (e + b) % spacing,
      (a + c) % spacing,
      (b + d) % spacing,
      (c + e) % spacing,
      (d + a) % spacing,
    ]
    stack.push(Pavement { level, offsets })
  }

  stack
}

// The length of a tile's side, in paces on the ground. The prover can't follow `powi`, so this
// range is checked on every call.
pub type SideLength = F64 where 1.0 <= it <= 1e6

pub fn Pavement.side(self) -> SideLength { golden.phi.powi(@level) }

// How many notches a lane's line is from the origin.
pub fn Pavement.notches(self, lane: Lane) -> Int { lane.number * spacing - @offsets[lane.family] }

// The last line of a family that's no more than `ones + phis × φ` notches from the origin.
fn Pavement.line_passed(self, family: Direction, ones: Int, phis: Int) -> Int {
  claim grid.line(self, family, result).is_at_most(Golden { ones, phis })
  claim not grid.line(self, family, result + 1).is_at_most(Golden { ones, phis })

  floor = ones + golden.floor_of_phis(phis)
  number = (floor + @offsets[family]).floor_div(spacing)
  proof {
    golden.order_is_transitive(
      grid.line(self, family, number),
      Golden { ones: floor },
      Golden { ones, phis },
    )
    golden.order_is_transitive(
      Golden { ones: floor + 1 },
      grid.line(self, family, number + 1),
      Golden { ones, phis },
    )
  }

  number
}

// The corner of a stone that's furthest in the directions of its two families.
pub fn Pavement.tip(self, stone: Stone) -> Point {
  claim never panics
  claim terminates
  claim grid.is_tip(self, stone, result)

  (p, q) = (@notches(stone.first_lane()), @notches(stone.second_lane()))
  family = stone.family

  // The counts begin at the stone's own family, and the sums come from the angles of a pentagon.
  counts = match stone.shape {
    :thick => Point.after(
      stone.first,
      stone.second,
      @line_passed((family + 2) % 5, -p - q, q),
      @line_passed((family + 3) % 5, p + q, -p - q),
      @line_passed((family + 4) % 5, -p - q, p),
    )
    :thin => Point.after(
      stone.first,
      @line_passed((family + 1) % 5, 0, p + q),
      stone.second,
      @line_passed((family + 3) % 5, -q, -p),
      @line_passed((family + 4) % 5, -p, -q),
    )
  }

  counts.turned(family)
}

// A stone's corners, in order round it. Each is one pace from the next.
pub fn Pavement.corners(self, stone: Stone) -> [Point; 4] {
  claim never panics
  claim terminates

  tip = @tip(stone)
  (one, other) = (Point.pace(stone.family), Point.pace(stone.second_lane().family))
  [tip, tip.minus(one), tip.minus(one).minus(other), tip.minus(other)]
}

// The last lane of a family that a walk to this corner steps over. Adding one to all five counts
// names the same point, but a real corner's five add up to a little less than the offsets do.
pub fn Pavement.lane_before(self, corner: Point, family: Direction) -> Lane {
  counts = [corner.a, corner.b, corner.c, corner.d, 0]
  extra = (@offsets.sum() / spacing - 1 - counts.sum()).floor_div(5)
  Lane { family, number: counts[family] + extra }
}

// Where a corner is drawn. The shift by the offsets lines the stones up with the grid.
pub fn Pavement.spot_of(self, corner: Point) -> Spot {
  [a, b, c, d, e] = @offsets
  corner.spot() - Point.after(a, b, c, d, e).spot() / F64(spacing)
}

pub fn Pavement.outline(self, stone: Stone) -> List<Spot> {
  @corners(stone).map(corner => @spot_of(corner))
}

pub fn Pavement.center(self, stone: Stone) -> Spot {
  @spot_of(@tip(stone)) - (paces[stone.family] + paces[stone.second_lane().family]) / 2.0
}

// Where a stone's lines cross, which is close to the stone and much quicker to work out.
fn Pavement.rough_center(self, stone: Stone) -> Spot {
  (one, other) = (paces[stone.family], paces[stone.second_lane().family])
  (p, q) = (F64(@notches(stone.first_lane())), F64(@notches(stone.second_lane())))
  scale = lane_gap / F64(spacing) / one.cross(other)
  Spot { x: p * other.y - q * one.y, y: q * one.x - p * other.x } * scale
}

// This takes in every circle that the page looks at, with plenty to spare.
pub spec fn is_inner_circle(middle: Spot, radius: F64) -> Bool {
  middle.is_within(bounds.circle_middle) and 0.0 <= radius <= bounds.circle_radius
}

// The first and last lanes of a family whose lines may come within `radius` of a spot.
fn Pavement.lanes_near(self, family: Direction, middle: Spot, radius: F64) -> (Int, Int) {
  claim if middle.is_within(bounds.circle_middle) and 0.0 <= radius <= bounds.crossing_radius {
    -last_inner_lane <= result.0 and result.1 <= last_inner_lane
  }

  lane = middle.dot(paces[family]) / lane_gap + F64(@offsets[family]) / F64(spacing)
  reach = radius / lane_gap

  // A pace is one unit long, which limits how many lanes out the middle is.
  prove if middle.is_within(bounds.circle_middle) {
    -bounds.middle_lane <= lane <= bounds.middle_lane
  } by {
    cases family
  }

  whole_numbers_between(lane - reach, lane + reach)
}

fn whole_numbers_between(low: F64, high: F64) -> (Int, Int) {
  claim if -bounds.rim_lane <= low <= bounds.rim_lane { -last_inner_lane <= result.0 }
  claim if -bounds.rim_lane <= high <= bounds.rim_lane { result.1 <= last_inner_lane }

  (low.ceil().to_int_clamped(), high.floor().to_int_clamped())
}

// The stones of one shape and family that may be within `radius` of a spot, and some that aren't.
pub fn Pavement.candidates(
  self,
  shape: Shape,
  family: Direction,
  middle: Spot,
  radius: F64,
) -> List<Stone> {
  claim if is_inner_circle(middle, radius) {
    every stone in result { stone.is_inner() }
  }

  (first_from, first_to) = @lanes_near(family, middle, radius + most_stray)
  (second_from, second_to) = @lanes_near(shape.partner_of(family), middle, radius + most_stray)
  var stones = List<Stone>()
  for first in first_from..=first_to {
    for second in second_from..=second_to {
      stone = Stone { shape, family, first, second }
      if @rough_center(stone).distance_to(middle) <= radius + most_stray { stones.push(stone) }
    }
  }

  stones
}

// Every stone whose center is within `radius` of a spot.
pub fn Pavement.stones_near(self, middle: Spot, radius: F64) -> List<Stone> {
  claim if is_inner_circle(middle, radius) {
    every stone in result { stone.is_inner() }
  }

  var stones = List<Stone>()
  for shape in Shape.all {
    for family in 0..5 { stones.append(@candidates(shape, family, middle, radius)) }
  }

  stones.filter(stone => @center(stone).distance_to(middle) <= radius)
}

pub fn Pavement.stone_under(self, spot: Spot) -> Stone {
  @stones_near(spot, 1.0).max_by(stone => depth_inside(@outline(stone), spot))
    else panic("the pavement has no gaps")
}

// How far a spot is from a stone's nearest side. It's negative if the spot is outside.
fn depth_inside(outline: [Spot], spot: Spot) -> F64 {
  var depth = 1.0
  for index, from in outline {
    depth = min(depth, (outline[(index + 1) % outline.size] - from).cross(spot - from))
  }

  depth
}
