import ./camera { Camera }

test "each stone that shows is in just one of the blocks in view" (x: i32, y: i32) {
  center = Spot { x: F64(x), y: F64(y) } * 501.3
  lens = Camera(Spot { x: 400.0, y: 300.0 }).moved_to(center).lens(0)
  drawn = in_view(lens).flat_map(block => block.stones())
  different = Set.of(drawn)
  expect different.size == drawn.size
  for stone in lens.on.stones_near(lens.center, 8.0) {
    pixels = lens.on.outline(stone).map(spot => lens.pixel_of(spot))
    if pixels.any(pixel => 0.0 <= pixel.x <= 400.0 and 0.0 <= pixel.y <= 300.0) {
      expect different.has(stone)
    }
  }
}
