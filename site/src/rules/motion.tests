test "a motion flips left to right, and then turns clockwise" {
  (motion, point) = (facings[each(0..20)], Point { a: 3, b: 5, c: -2, d: 1 })
  bearing = if motion.is_mirrored { -point.spot().bearing() } else { point.spot().bearing() }
  expected = Spot.toward(bearing + 36.0 * F64(motion.tenths)) * point.spot().length()
  expect motion.apply(point).spot().distance_to(expected) < 1e-9
}
