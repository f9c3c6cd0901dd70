import ./golden { Golden }
import ./point { Direction, Point }
import ./spot { Spot }

pub type Tenths = Int where 0 <= it < 10

// Flips left to right if `is_mirrored`, then turns clockwise by tenths of a circle, and then
// slides. No other turn or reflection takes stones' sides to the directions that sides run in.
pub data Motion { is_mirrored: Bool = false, tenths: Tenths = 0, slide: Point = Point {} }

// The twenty ways to face, with the plainest first.
pub const facings: List<Motion> =
  List.filled_by(20, i => Motion { is_mirrored: i >= 10, tenths: i % 10 })

// The turn the short way round, where clockwise is positive.
pub fn Motion.degrees(self) -> Int {
  36 * if @tenths <= 5 { @tenths } else { @tenths - 10 }
}

// An odd number of tenths is a half turn and some fifths.
pub fn Motion.has_half_turn(self) -> Bool { @tenths % 2 == 1 }

fn Motion.fifths(self) -> Direction { @tenths * 3 % 5 }

pub fn Motion.apply(self, point: Point) -> Point {
  flipped = if @is_mirrored { Point.after(point.a, 0, point.d, point.c, point.b) } else { point }
  turned = flipped.turned(@fifths())
  if @has_half_turn() { @slide.minus(turned) } else { @slide.plus(turned) }
}

pub fn Motion.apply_to_family(self, family: Direction) -> Direction {
  (@fifths() + if @is_mirrored { 5 - family } else { family }) % 5
}

// Flips and turns a step in floats, for drawing.
pub fn Motion.apply_to_step(self, step: Spot) -> Spot {
  bearing = if @is_mirrored { -step.bearing() } else { step.bearing() }
  Spot.toward(bearing + F64(@degrees())) * step.length()
}

// Faces the same way as this motion, and slides so that `from` lands on `to`.
pub fn Motion.taking(self, from: Point, to: Point) -> Motion {
  Motion { ..self, slide: @slide.plus(to.minus(@apply(from))) }
}

pub spec fn Motion.faces_like(self, other: Motion) -> Bool {
  @is_mirrored == other.is_mirrored and @tenths == other.tenths
}

// Only one motion faces a given way and takes `from` to `to`.
pub proof fn one_point_fixes_slide(facing: Motion, motion: Motion, from: Point, to: Point) {
  require motion.faces_like(facing), motion.apply(from) returns _, motion.apply(from) == to
  claim if facing.taking(from, to) returns taken { taken == motion }
}

pub fn Motion.inverse(self) -> Motion {
  tenths = if @is_mirrored { @tenths } else { (10 - @tenths) % 10 }
  Motion { is_mirrored: @is_mirrored, tenths }.taking(@slide, Point {})
}

pub proof fn inverse_undoes(motion: Motion, point: Point) {
  claim motion.inverse().apply(motion.apply(point)) == point by { cases motion.tenths }
}

// This is the law of cosines, since 2 cos 72° = φ - 1 and 2 cos 144° = -φ.
spec fn squared_length(a: Int, b: Int, c: Int, d: Int) -> Golden {
  opaque

  (near, far) = (a * b + b * c + c * d, a * c + b * d + a * d)
  Golden { ones: a * a + b * b + c * c + d * d - near, phis: near - far }
}

spec fn squared_distance(from: Point, to: Point) -> Golden {
  squared_length(to.a - from.a, to.b - from.b, to.c - from.c, to.d - from.d)
}

// A motion never stretches or bends anything.
pub proof fn motions_are_rigid(motion: Motion, from: Point, to: Point) {
  claim squared_distance(motion.apply(from), motion.apply(to)) == squared_distance(from, to) by {
    cases motion.tenths
  }

  spec (a, b, c, d) = (to.a - from.a, to.b - from.b, to.c - from.c, to.d - from.d)
  length_is_kept(a, b, c, d)
  length_is_kept(-a, -b, -c, -d)
  length_is_kept(a - b, -b, d - b, c - b)
  length_is_kept(b - a, b, b - d, b - c)
}

// These are a half turn, a flip, and each of the turns by fifths.
proof fn length_is_kept(a: Int, b: Int, c: Int, d: Int) {
  spec length = squared_length(a, b, c, d)
  claim length == squared_length(-a, -b, -c, -d)
    and length == squared_length(a - b, -b, d - b, c - b)
    and length == squared_length(-d, a - d, b - d, c - d)
    and length == squared_length(d - c, -c, a - c, b - c)
    and length == squared_length(c - b, d - b, -b, a - b)
    and length == squared_length(b - a, c - a, d - a, -a)
}
