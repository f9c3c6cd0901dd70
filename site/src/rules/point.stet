// Every side of a stone is one pace long, and runs in one of five directions, 72° apart. So a
// corner can be named exactly, by counting paces in each.
import ./spot { Spot }

pub type Direction = Int where 0 <= it < 5

// One pace in each direction. The first is north, and the others follow clockwise.
pub const paces: [Spot; 5] = [
  Spot.toward(0.0),
  Spot.toward(72.0),
  Spot.toward(144.0),
  Spot.toward(216.0),
  Spot.toward(288.0),
]

// A pace in each of the five directions leads back to the start, so four counts are enough. With
// just four, each point has only one name.
pub data Point { a: Int = 0, b: Int = 0, c: Int = 0, d: Int = 0 }

pub fn Point.after(a: Int, b: Int, c: Int, d: Int, e: Int) -> Point {
  Point { a: a - e, b: b - e, c: c - e, d: d - e }
}

pub fn Point.pace(direction: Direction) -> Point { Point { a: 1 }.turned(direction) }

pub fn Point.plus(self, other: Point) -> Point {
  Point { a: @a + other.a, b: @b + other.b, c: @c + other.c, d: @d + other.d }
}

pub fn Point.minus(self, other: Point) -> Point {
  Point { a: @a - other.a, b: @b - other.b, c: @c - other.c, d: @d - other.d }
}

// Turns clockwise about the origin, by this many fifths of a circle.
pub fn Point.turned(self, fifths: Direction) -> Point {
  match fifths {
    0 => self
    1 => Point.after(0, @a, @b, @c, @d)
    2 => Point.after(@d, 0, @a, @b, @c)
    3 => Point.after(@c, @d, 0, @a, @b)
    else => Point.after(@b, @c, @d, 0, @a)
  }
}

pub fn Point.spot(self) -> Spot {
  paces[0] * F64(@a) + paces[1] * F64(@b) + paces[2] * F64(@c) + paces[3] * F64(@d)
}
