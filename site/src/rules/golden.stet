// Exact arithmetic with the golden ratio, φ. Where a stone lies is decided here, in whole numbers,
// so that rounding can never move one.

pub const phi = 1.618033988749895

// The number `ones + phis × φ`. Proofs use it, and it has no limit on its size.
pub spec data Golden { ones: Int = 0, phis: Int = 0 }

pub spec fn Golden.plus(self, other: Golden) -> Golden {
  Golden { ones: @ones + other.ones, phis: @phis + other.phis }
}

pub spec fn Golden.minus(self, other: Golden) -> Golden {
  Golden { ones: @ones - other.ones, phis: @phis - other.phis }
}

pub spec fn Golden.times(self, count: Int) -> Golden {
  Golden { ones: @ones * count, phis: @phis * count }
}

// This follows from φ² = φ + 1.
pub spec fn Golden.times_phi(self) -> Golden { Golden { ones: @phis, phis: @ones + @phis } }

// This is zero once the two parts agree in sign, and until then it shrinks at each `times_phi`.
pub spec fn Golden.tension(self) -> Int {
  if @ones > 0 and @phis < 0 { return @ones - @phis }
  if @ones < 0 and @phis > 0 { @phis - @ones } else { 0 }
}

// Multiplying by φ keeps a number's sign, so do that until the sign is plain to see.
pub spec fn Golden.is_nonnegative(self) -> Bool {
  decreases @tension()

  if @tension() == 0 { @ones >= 0 and @phis >= 0 } else { @times_phi().is_nonnegative() }
}

// Whether `whole` is at most `count` × φ.
fn is_at_most_phis(whole: Int, count: Int) -> Bool {
  spec difference = Golden { ones: -whole, phis: count }
  claim result == difference.is_nonnegative()

  var ones = -whole, phis = count
  while (ones > 0 and phis < 0) or (ones < 0 and phis > 0) {
    invariant Golden { ones, phis }.is_nonnegative() == difference.is_nonnegative()

    (ones, phis) = (phis, ones + phis)
  }

  ones >= 0 and phis >= 0
}

// `count` × φ, rounded down. Floats make a guess, and whole numbers correct it.
pub fn floor_of_phis(count: Int) -> Int {
  claim Golden { ones: -result, phis: count }.is_nonnegative()
  claim not Golden { ones: -result - 1, phis: count }.is_nonnegative()

  var floor = (F64(count) * phi).floor().to_int_clamped()
  while not is_at_most_phis(floor, count) { floor -= 1 }
  while is_at_most_phis(floor + 1, count) { floor += 1 }
  floor
}
