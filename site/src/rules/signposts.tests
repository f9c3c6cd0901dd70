type Width = Int where 320 <= it <= 2000
type Height = Int where 170 <= it <= 1200

// There are up to seven signs. Once a visitor has wandered off, they all point much the same way.
type Scatter = List<(i8, i8)> where it.size <= 7

test "each sign is in the picture, and is on its target or else clear of others and points to it" (
  width: Width,
  height: Height,
  way: (i16, i16),
  scatter: Scatter,
) {
  frame = Spot { x: F64(width), y: F64(height) }
  middle = frame / 2.0 + Spot { x: F64(way.0), y: F64(way.1) }
  targets = scatter.map(((x, y)) => middle + Spot { x: F64(x), y: F64(y) } * 4.0)
  signs = place(targets, frame)
  for index, sign in signs {
    // A sign is 32 pixels wide.
    expect 16.0 <= sign.pixel.x <= frame.x - 16.0 and 16.0 <= sign.pixel.y <= frame.y - 16.0
    distance = sign.pixel.distance_to(targets[index])
    if sign.bearing is some(bearing) {
      expect signs[..index].all(earlier => earlier.pixel.distance_to(sign.pixel) >= 32.0)
      expect (sign.pixel + Spot.toward(bearing) * distance).distance_to(targets[index]) < 0.01
    } else {
      expect distance == 0.0
    }
  }
}
