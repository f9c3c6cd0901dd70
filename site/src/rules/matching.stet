// Whether a stone that's moved lands exactly on another.
import ./landing
import ./motion { Motion }
import ./pavement { Pavement }
import ./stone { Stone, crossing }
import ./point { Point }
import ./stone_facts

// Each corner of `from` lands on a corner of `to`.
pub spec fn lands_on(on: Pavement, motion: Motion, from: Stone, to: Stone) -> Bool {
  opaque

  corners = on.corners(from)
  from.shape == to.shape
    and lands_among(motion, corners[0], on.corners(to))
    and lands_among(motion, corners[1], on.corners(to))
    and lands_among(motion, corners[2], on.corners(to))
    and lands_among(motion, corners[3], on.corners(to))
}

// A motion so long that it overflows lands nowhere.
pub spec fn lands_among(motion: Motion, corner: Point, corners: [Point; 4]) -> Bool {
  motion.apply(corner) returns _ and corners.has(motion.apply(corner))
}

// The stone that this one lands on, if it lands exactly on one.
pub fn counterpart(on: Pavement, motion: Motion, from: Stone) -> Stone? {
  claim if result is some(to) { lands_on(on, motion, from, to) }
  claim every to: Stone {
    if lands_on(on, motion, from, to) { result == to }
  } by {
    landing.landing_fixes_tip(on, motion, from, to)
    stone_facts.tip_names_its_lanes(on, to)
  }

  [a, b, c, d] = on.corners(from)
  moved = [motion.apply(a), motion.apply(b), motion.apply(c), motion.apply(d)]

  // Only one address could have its tip there, so lay that stone and compare.
  tip = if motion.has_half_turn() { moved[2] } else { moved[0] }
  guess = try crossing(
    on.lane_before(tip, motion.apply_to_family(from.family)),
    on.lane_before(tip, motion.apply_to_family(from.second_lane().family)),
  )
  laid = on.corners(guess)
  if guess.shape == from.shape and moved.all(corner => laid.has(corner)) { guess } else { none }
}
