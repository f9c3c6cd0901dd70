test "multiples of φ round down to Wythoff's sequence" {
  expect [1, 2, 3, 4, 5, 6, 7, 8].map(floor_of_phis) == [1, 3, 4, 6, 8, 9, 11, 12]
  expect [0, -1, -2, -3].map(floor_of_phis) == [0, -2, -4, -5]
}

// A Fibonacci number times φ is a hair above or below the next one, by turns. From about the
// fortieth, a float can't tell which.
test "the floor is exact where a float's is wrong" {
  var smaller = 1, larger = 2
  for step in 0..75 {
    expect floor_of_phis(smaller) == if step % 2 == 0 { larger - 1 } else { larger }
    (smaller, larger) = (larger, smaller + larger)
  }
}
