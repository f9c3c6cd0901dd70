import math { pi }

// A position in floats, with y pointing down. Spots are for drawing and measuring, and never decide
// what a stone is or whether two match.
pub data Spot { x: F64 = 0.0, y: F64 = 0.0 }
pub Spot is vector

pub fn Spot.length(self) -> F64 { (@x * @x + @y * @y).sqrt() }
pub fn Spot.distance_to(self, other: Spot) -> F64 { (other - self).length() }
pub fn Spot.dot(self, other: Spot) -> F64 { @x * other.x + @y * other.y }
pub fn Spot.cross(self, other: Spot) -> F64 { @x * other.y - @y * other.x }

// Whether this is at most `limit` from the origin, both across and down. A NaN isn't.
pub fn Spot.is_within(self, limit: F64) -> Bool { -limit <= @x <= limit and -limit <= @y <= limit }

// The direction in degrees, clockwise from north, which is up.
pub fn Spot.bearing(self) -> F64 { (@x.atan2(-@y) * 180.0 / pi).floor_mod(360.0) }

pub fn Spot.toward(bearing: F64) -> Spot {
  Spot { x: bearing.to_radians().sin(), y: -bearing.to_radians().cos() }
}

// Whether a closed outline winds round this spot. Going round twice still counts.
pub fn Spot.is_inside(self, outline: [Spot]) -> Bool {
  var winding = 0
  for index, from in outline {
    to = outline[(index + 1) % outline.size]
    side = (to - from).cross(self - from)
    if from.y <= @y < to.y and side > 0.0 { winding += 1 }
    if to.y <= @y < from.y and side < 0.0 { winding -= 1 }
  }

  winding != 0
}
