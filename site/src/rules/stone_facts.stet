// What holds of every stone, for other proofs to use: it's a rhombus, its tip is just past its
// lines, and that tip names its lanes.
import ./golden { Golden }
import ./grid { line, paces_in, passed }
import ./pavement { Pavement, spacing }
import ./point { Direction, Point }
import ./stone { Stone, last_lane }

// Whether one pace in a direction leads from one point to another.
pub spec fn is_pace(from: Point, to: Point, direction: Direction) -> Bool {
  opaque

  (to.a - from.a, to.b - from.b, to.c - from.c, to.d - from.d) == match direction {
    0 => (1, 0, 0, 0)
    1 => (0, 1, 0, 0)
    2 => (0, 0, 1, 0)
    3 => (0, 0, 0, 1)
    else => (-1, -1, -1, -1)
  }
}

pub spec fn is_rhombus(corners: [Point; 4], one: Direction, other: Direction) -> Bool {
  one != other
    and is_pace(corners[1], corners[0], one)
    and is_pace(corners[2], corners[3], one)
    and is_pace(corners[3], corners[0], other)
    and is_pace(corners[2], corners[1], other)
}

// A thick stone's sides are one fifth of a circle apart, and a thin one's are two.
pub proof fn stones_are_rhombuses(on: Pavement, one: Stone) {
  claim is_rhombus(
    on.corners(one),
    one.family,
    (one.family + if one.shape == :thick { 1 } else { 2 }) % 5,
  )
  claim on.corners(one)[0] == on.tip(one)
}

// How far a stone's crossing is past the last line of a family.
spec fn overshoot(on: Pavement, one: Stone, family: Direction) -> Golden {
  grid.crossing(on, one).along(family).minus(line(on, family, passed(one, on.tip(one), family)))
}

// How much farther it could be. It's on its own two lines, and short of the next of the others.
spec fn room(on: Pavement, one: Stone, family: Direction) -> Golden {
  is_own = family == one.family or family == one.second_lane().family
  Golden { ones: if is_own { 0 } else { spacing } }.minus(overshoot(on, one, family))
}

// The five overshoots add up to one spacing or two.
pub proof fn tip_is_just_past_its_lines(on: Pavement, one: Stone) {
  spec tip = on.tip(one)
  spec lines = tip.a + tip.b + tip.c + tip.d + 5 * passed(one, tip, 4)
  claim 0 < on.offsets.sum() - spacing * lines < 3 * spacing

  spec (a, b, c, d, e) = (
    overshoot(on, one, 0),
    overshoot(on, one, 1),
    overshoot(on, one, 2),
    overshoot(on, one, 3),
    overshoot(on, one, 4),
  )

  grid.crossing_is_in_strips(on, one, tip)
  five_add_up(a, b, c, d, e)
  five_add_up(
    room(on, one, 0),
    room(on, one, 1),
    room(on, one, 2),
    room(on, one, 3),
    room(on, one, 4),
  )
  spec total = a.plus(b).plus(c).plus(d).plus(e)
  prove total != Golden {}  // No three lines meet.
  prove 0 < total.ones < 3 * spacing
}

pub proof fn tip_names_its_lanes(on: Pavement, one: Stone) {
  require on.lane_before(on.tip(one), one.family) returns _
  require on.lane_before(on.tip(one), one.second_lane().family) returns _
  claim on.lane_before(on.tip(one), one.family) == one.first_lane()
  claim on.lane_before(on.tip(one), one.second_lane().family) == one.second_lane()

  // Adding one to all five counts would take the overshoots' total out of its range.
  tip_is_just_past_its_lines(on, one)
  spec extra = passed(one, on.tip(one), 4)
  sum_fixes_extra(on, on.tip(one), extra, one.family)
  sum_fixes_extra(on, on.tip(one), extra, one.second_lane().family)  // Likewise for the other lane.
}

proof fn sum_fixes_extra(on: Pavement, tip: Point, extra: Int, family: Direction) {
  require 0
    < on.offsets.sum() - spacing * (tip.a + tip.b + tip.c + tip.d + 5 * extra)
    <= 5 * spacing
  require on.lane_before(tip, family) returns _
  require -last_lane <= paces_in(tip, family) + extra <= last_lane
  claim on.lane_before(tip, family).number == paces_in(tip, family) + extra
  claim on.lane_before(tip, family).family == family
}

proof fn five_add_up(a: Golden, b: Golden, c: Golden, d: Golden, e: Golden) {
  spec total = a.plus(b).plus(c).plus(d).plus(e)

  require a.is_nonnegative(),
    b.is_nonnegative(),
    c.is_nonnegative(),
    d.is_nonnegative(),
    e.is_nonnegative()

  claim total.is_nonnegative()
  claim if total == Golden {} { a == Golden {} and b == Golden {} and c == Golden {} }

  two_add_up(a, b)          // Start with two,
  two_add_up(a.plus(b), c)  // and add the rest one at a time.
  two_add_up(a.plus(b).plus(c), d)
  two_add_up(a.plus(b).plus(c).plus(d), e)
}

proof fn two_add_up(x: Golden, y: Golden) {
  require x.is_nonnegative(), y.is_nonnegative()
  claim x.plus(y).is_nonnegative()
  claim if x.plus(y) == Golden {} { x == Golden {} }

  golden.sum_is_nonnegative(x, y)
}
