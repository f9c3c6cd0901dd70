// The proof that no two stones overlap. Take the arrow from one stone's crossing to the other's.
// Wherever it points forward in one of the five directions, the second stone's corners have at
// least as many paces that way as the first's, and wherever it points back, they have at most as
// many. So all of the second stone is at least as far along the arrow as any of the first.
import ./golden { Golden }
import ./grid {
  Arrow, corner_touches, crossing, crossings_differ, extra_paces, line, paces_in, touches_cell,
}
import ./pavement { Pavement }
import ./point { Direction, Point }
import ./stone { Stone }

// There's a straight line between any two stones.
pub proof fn stones_never_overlap(pavement: Pavement, one: Stone, other: Stone) {
  require one != other
  claim any arrow: Arrow {
    separates(arrow, pavement.corners(one), pavement.corners(other))
  }

  spec arrow = crossing(pavement, other).minus(crossing(pavement, one))
  crossings_differ(pavement, one, other)
  prove every i in 0..4 {
    every j in 0..4 {
      progress(arrow, pavement.corners(one)[i], pavement.corners(other)[j]).is_nonnegative()
    }
  } by {
    corner_touches(pavement, one, i)    // Each corner's cell touches its stone's crossing.
    corner_touches(pavement, other, j)  // The same goes for the other stone.
    corners_are_in_order(
      pavement,
      crossing(pavement, one),
      pavement.corners(one)[i],
      extra_paces(pavement, one, i),
      crossing(pavement, other),
      pavement.corners(other)[j],
      extra_paces(pavement, other, j),
    )
  }

  is_example(arrow, pavement.corners(one), pavement.corners(other))
}

proof fn is_example(example: Arrow, behind: [Point; 4], ahead: [Point; 4]) {
  require separates(example, behind, ahead)
  claim any arrow: Arrow { separates(arrow, behind, ahead) }
}

// Whether every corner of `ahead` is at least as far along a real arrow as every corner of
// `behind`.
pub spec fn separates(arrow: Arrow, behind: [Point; 4], ahead: [Point; 4]) -> Bool {
  opaque

  arrow != Arrow {} and every i in 0..4 {
    every j in 0..4 { progress(arrow, behind[i], ahead[j]).is_nonnegative() }
  }
}

// The dot product of an arrow with the way from one corner to another.
pub spec fn progress(arrow: Arrow, from: Point, to: Point) -> Golden {
  arrow.along(0)
    .times(to.a - from.a)
    .plus(arrow.along(1).times(to.b - from.b))
    .plus(arrow.along(2).times(to.c - from.c))
    .plus(arrow.along(3).times(to.d - from.d))
}

proof fn corners_are_in_order(
  pavement: Pavement,
  start: Arrow,
  from: Point,
  from_extra: Int,
  end: Arrow,
  to: Point,
  to_extra: Int,
) {
  require touches_cell(pavement, start, from, from_extra), touches_cell(pavement, end, to, to_extra)
  claim progress(end.minus(start), from, to).is_nonnegative()

  strips_are_in_order(pavement, 0, start, from.a + from_extra, end, to.a + to_extra)
  strips_are_in_order(pavement, 1, start, from.b + from_extra, end, to.b + to_extra)
  strips_are_in_order(pavement, 2, start, from.c + from_extra, end, to.c + to_extra)
  strips_are_in_order(pavement, 3, start, from.d + from_extra, end, to.d + to_extra)
  strips_are_in_order(pavement, 4, start, from_extra, end, to_extra)
  shares_add_up(end.minus(start), from, to, to_extra - from_extra)
}

// What one direction adds to `progress`, if the way takes `extra` more paces in all five.
spec fn share(arrow: Arrow, from: Point, to: Point, extra: Int, direction: Int) -> Golden {
  arrow.along(direction).times(paces_in(to, direction) - paces_in(from, direction) + extra)
}

proof fn shares_add_up(arrow: Arrow, from: Point, to: Point, extra: Int) {
  spec a = share(arrow, from, to, extra, 0)
  spec b = share(arrow, from, to, extra, 1)
  spec c = share(arrow, from, to, extra, 2)
  spec d = share(arrow, from, to, extra, 3)
  spec e = share(arrow, from, to, extra, 4)

  require a.is_nonnegative(), b.is_nonnegative(), c.is_nonnegative()
  require d.is_nonnegative(), e.is_nonnegative()

  claim progress(arrow, from, to).is_nonnegative()

  prove progress(arrow, from, to) == a.plus(b).plus(c).plus(d).plus(e)
  golden.sum_is_nonnegative(a.plus(b).plus(c).plus(d), e)
}

proof fn strips_are_in_order(
  pavement: Pavement,
  family: Direction,
  start: Arrow,
  from: Int,
  end: Arrow,
  to: Int,
) {
  require grid.is_in_strip(pavement, start, family, from),
    grid.is_in_strip(pavement, end, family, to)
  claim end.minus(start).along(family).times(to - from).is_nonnegative()

  spec (x, y) = (start.along(family), end.along(family))
  if from < to {
    later_strip_is_further(pavement, family, start, from, end, to)
    golden.multiple_is_nonnegative(y.minus(x), to - from)  // Neither factor is negative.
  }

  if to < from {
    later_strip_is_further(pavement, family, end, to, start, from)
    golden.multiple_is_nonnegative(x.minus(y), from - to)
  }
}

proof fn later_strip_is_further(
  pavement: Pavement,
  family: Direction,
  start: Arrow,
  from: Int,
  end: Arrow,
  to: Int,
) {
  require grid.is_in_strip(pavement, start, family, from),
    grid.is_in_strip(pavement, end, family, to)
  require from < to
  claim start.along(family).is_at_most(end.along(family))

  golden.order_is_transitive(
    start.along(family),
    line(pavement, family, from + 1),
    line(pavement, family, to),
  )
}
