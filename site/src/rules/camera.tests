const start = Camera(Spot { x: 800.0, y: 600.0 })

test "what's under the pointer stays there in a zoom, even one that hits a limit" {
  pixel = Spot { x: 130.0, y: 520.0 }
  after = start.zoomed(each(0.0, 1e-9, 0.5, 1.7, 1e9), pixel)
  expect after.lens(0).pixel_of(start.lens(0).spot_at(pixel)).distance_to(pixel) < 1e-6
  expect lowest <= after.height <= highest
}

test "each level's tiles look the same size from that level's height" {
  level = each(0..=top_level)
  camera = start.at_height(F64(level))
  expect camera.level() == level and camera.lens(level).scale.is_near(38.0, 1e-9)
}

test "a circle that's shown is in the middle, and fits" {
  (middle, radius) = (Spot { x: 40.0, y: -9.0 }, each(0.0, 3.0, 90.0))
  lens = start.showing(levels[2], middle, radius).lens(2)
  expect lens.pixel_of(middle).distance_to(Spot { x: 400.0, y: 300.0 }) < 1e-6
  expect radius * lens.scale < 300.0 and lens.scale < 38.001
}

test "a drag stops a trillion paces out, from any height" {
  camera = start.at_height(F64(each(-3..=25)))
  (across, down) = (each(1.0, -1.0), each(1.0, -1.0))
  pixels = Spot { x: across, y: down } * each(1e15, F64.infinity())
  expect camera.dragged(pixels).center == Spot { x: across, y: down } * -1e12
}

test "a gesture that isn't a number leaves the camera where it was" {
  (camera, nan) = (start.moved_to(Spot { x: 7.0, y: 9.0 }).at_height(2.0), F64.nan())
  expect camera.dragged(each(Spot { x: nan }, Spot { y: nan })) == camera
  expect camera.zoomed(nan, camera.frame / 2.0) == camera
}
