// Exact arithmetic with the golden ratio, φ. Where a stone lies is decided here, in whole numbers,
// so that rounding can never move one.

pub const phi = 1.618033988749895

// The number `ones + phis × φ`. Proofs use it, and it has no limit on its size.
pub spec data Golden { ones: Int = 0, phis: Int = 0 }

pub spec fn Golden.plus(self, other: Golden) -> Golden {
  Golden { ones: @ones + other.ones, phis: @phis + other.phis }
}

pub spec fn Golden.minus(self, other: Golden) -> Golden {
  Golden { ones: @ones - other.ones, phis: @phis - other.phis }
}

pub spec fn Golden.times(self, count: Int) -> Golden {
  Golden { ones: @ones * count, phis: @phis * count }
}

// This follows from φ² = φ + 1.
pub spec fn Golden.times_phi(self) -> Golden { Golden { ones: @phis, phis: @ones + @phis } }

// This is zero once the two parts agree in sign, and until then it shrinks at each `times_phi`.
pub spec fn Golden.tension(self) -> Int {
  if @ones > 0 and @phis < 0 { return @ones - @phis }
  if @ones < 0 and @phis > 0 { @phis - @ones } else { 0 }
}

// Multiplying by φ keeps a number's sign, so do that until the sign is plain to see.
pub spec fn Golden.is_nonnegative(self) -> Bool {
  decreases @tension()

  if @tension() == 0 { @ones >= 0 and @phis >= 0 } else { @times_phi().is_nonnegative() }
}

// The largest count that an address can lead to is well under this.
const most_phis = 4_000_000_000_000_000

// Whether `whole` is at most `count` × φ.
fn is_at_most_phis(whole: Int, count: Int) -> Bool {
  spec difference = Golden { ones: -whole, phis: count }
  require whole.abs() <= 3 * most_phis, count.abs() <= most_phis
  claim result == difference.is_nonnegative()

  var ones = -whole, phis = count
  while (ones > 0 and phis < 0) or (ones < 0 and phis > 0) {
    // Each pass multiplies by φ, which keeps the sign.
    invariant Golden { ones, phis }.is_nonnegative() == difference.is_nonnegative()
    decreases Golden { ones, phis }.tension()

    (ones, phis) = (phis, ones + phis)
  }

  ones >= 0 and phis >= 0
}

// `count` × φ, rounded down. Floats make a guess, and whole numbers correct it.
pub fn floor_of_phis(count: Int) -> Int {
  require count.abs() <= most_phis
  claim never panics
  claim terminates
  claim Golden { ones: -result, phis: count }.is_nonnegative()
  claim not Golden { ones: -result - 1, phis: count }.is_nonnegative()

  // φ is less than 2, so the answer is within this bound, and both loops end.
  bound = 2 * count.abs()
  var floor = (F64(count) * phi).floor().to_int_clamped(-bound, bound)
  while not is_at_most_phis(floor, count) {
    decreases floor + bound

    floor -= 1
  }

  while is_at_most_phis(floor + 1, count) {
    decreases bound - floor

    floor += 1
  }

  floor
}

pub spec fn Golden.is_at_most(self, other: Golden) -> Bool { other.minus(self).is_nonnegative() }

// The lemmas below say that these numbers are ordered in the usual way.
pub proof fn phi_keeps_sign(x: Golden) {
  claim x.times_phi().is_nonnegative() == x.is_nonnegative()
}

pub proof fn sum_is_nonnegative(x: Golden, y: Golden) {
  decreases x.tension() + y.tension()
  claim if x.is_nonnegative() and y.is_nonnegative() { x.plus(y).is_nonnegative() }

  if x.tension() + y.tension() > 0 { sum_is_nonnegative(x.times_phi(), y.times_phi()) }
}

pub proof fn multiple_is_nonnegative(x: Golden, count: Int) {
  require count >= 0, x.is_nonnegative()
  decreases count
  claim x.times(count).is_nonnegative()

  if count > 0 {
    multiple_is_nonnegative(x, count - 1)
    sum_is_nonnegative(x.times(count - 1), x)
  }
}

pub proof fn order_is_total(x: Golden, y: Golden) {
  decreases y.minus(x).tension()
  claim x.is_at_most(y) or y.is_at_most(x)
  claim (x.is_at_most(y) and y.is_at_most(x)) == (x == y)

  if y.minus(x).tension() > 0 { order_is_total(x.times_phi(), y.times_phi()) }
}

pub proof fn order_is_transitive(x: Golden, y: Golden, z: Golden) {
  claim if x.is_at_most(y) and y.is_at_most(z) { x.is_at_most(z) }

  sum_is_nonnegative(y.minus(x), z.minus(y))
}
