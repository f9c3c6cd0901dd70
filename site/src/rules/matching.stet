// Whether a stone that's moved lands exactly on another.
import ./motion { Motion }
import ./pavement { Pavement }
import ./stone { Stone, crossing }

// Each corner of `from` lands on a corner of `to`.
pub spec fn lands_on(on: Pavement, motion: Motion, from: Stone, to: Stone) -> Bool {
  opaque

  from.shape == to.shape
    and every corner in on.corners(from) { on.corners(to).has(motion.apply(corner)) }
}

// The stone that this one lands on, if it lands exactly on one.
pub fn counterpart(on: Pavement, motion: Motion, from: Stone) -> Stone? {
  claim if result is some(to) { lands_on(on, motion, from, to) }

  [a, b, c, d] = on.corners(from)
  moved = [motion.apply(a), motion.apply(b), motion.apply(c), motion.apply(d)]

  // Only one address could have its tip there, so lay that stone and compare.
  tip = if motion.has_half_turn() { moved[2] } else { moved[0] }
  guess = try crossing(
    on.lane_before(tip, motion.apply_to_family(from.family)),
    on.lane_before(tip, motion.apply_to_family(from.second_lane().family)),
  )
  laid = on.corners(guess)
  if guess.shape == from.shape and moved.all(corner => laid.has(corner)) { guess } else { none }
}
