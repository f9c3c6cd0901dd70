// The proof that `counterpart` needs to try only one address. A moved stone's corners say where the
// tip of any stone under it is, and which two families that has.
import ./matching { lands_on }
import ./motion { Motion }
import ./pavement { Pavement }
import ./point { Direction, Point }
import ./stone { Stone }
import ./stone_facts { is_pace, is_rhombus, stones_are_rhombuses }

pub proof fn landing_fixes_tip(on: Pavement, motion: Motion, from: Stone, to: Stone) {
  spec one = motion.apply_to_family(from.family)
  spec other = motion.apply_to_family(from.second_lane().family)
  spec families = (to.family, to.second_lane().family)

  require lands_on(on, motion, from, to)

  claim on.tip(to) == motion.apply(on.corners(from)[if motion.has_half_turn() { 2 } else { 0 }])
  claim on.corners(to)[2]
    == motion.apply(on.corners(from)[if motion.has_half_turn() { 0 } else { 2 }])
  claim families == (one, other) or families == (other, one)

  spec laid = on.corners(from)
  spec (a, b, c, d) =
    (motion.apply(laid[0]), motion.apply(laid[1]), motion.apply(laid[2]), motion.apply(laid[3]))
  prove motion.apply(laid[0]) returns _ and motion.apply(laid[1]) returns _
  prove motion.apply(laid[2]) returns _ and motion.apply(laid[3]) returns _

  // Each side is still a pace after the motion, so the moved corners make a rhombus too.
  stones_are_rhombuses(on, from)
  stones_are_rhombuses(on, to)
  motion_keeps_pace(motion, laid[1], laid[0], from.family)
  motion_keeps_pace(motion, laid[2], laid[3], from.family)
  motion_keeps_pace(motion, laid[3], laid[0], from.second_lane().family)
  motion_keeps_pace(motion, laid[2], laid[1], from.second_lane().family)

  // A half turn reverses every pace, which puts the tip at the opposite corner.
  spec under = on.corners(to)
  prove under.has(a) and under.has(b) and under.has(c) and under.has(d)
  if motion.has_half_turn() {
    corners_fix_rhombus([c, d, a, b], one, other, under, families.0, families.1)
  } else {
    corners_fix_rhombus([a, b, c, d], one, other, under, families.0, families.1)
  }
}

proof fn motion_keeps_pace(motion: Motion, from: Point, to: Point, direction: Direction) {
  spec (start, end) = (motion.apply(from), motion.apply(to))
  spec turned = motion.apply_to_family(direction)

  require is_pace(from, to, direction)

  claim if motion.has_half_turn() {
    is_pace(end, start, turned)
  } else {
    is_pace(start, end, turned)
  } by {
    cases motion.tenths
  }
}

proof fn corners_fix_rhombus(
  moved: [Point; 4],
  one: Direction,
  other: Direction,
  under: [Point; 4],
  first: Direction,
  second: Direction,
) {
  require is_rhombus(moved, one, other), is_rhombus(under, first, second)
  require under.has(moved[0]), under.has(moved[1]), under.has(moved[2]), under.has(moved[3])
  claim under[0] == moved[0] and under[2] == moved[2]
  claim (first, second) == (one, other) or (first, second) == (other, one)

  pace_is_side(under, first, second, moved[1], moved[0], one)    // Two paces end at the moved tip,
  pace_is_side(under, first, second, moved[3], moved[0], other)  // and only a tip has two.
}

// No diagonal is a pace.
proof fn pace_is_side(
  corners: [Point; 4],
  one: Direction,
  other: Direction,
  from: Point,
  to: Point,
  direction: Direction,
) {
  require is_rhombus(corners, one, other),
    corners.has(from),
    corners.has(to),
    is_pace(from, to, direction)
  claim (direction == one and (to == corners[0] or to == corners[3]))
    or (direction == other and (to == corners[0] or to == corners[1]))
}
