import ./pavement { ground }

test "a place is like itself for as far as a comparison goes" {
  same = Surroundings(ground, Spot {}).compare(Motion {})
  expect same.radius == 128.0 and same.to_first_difference is none

  // A stone covers 0.8123 square paces on average.
  expect (same.stone_count - 63_366).abs() < 100
}
