// The proof that the pavement has no gaps. A gap would have a rim, made of sides with a stone on
// only one bank. But a side stands for a stretch of one line of the grid, between two cells. That
// stretch begins where the line last enters one of the other four families' strips, and ends where
// it first leaves one. Each end is a crossing, and both of their stones have that side.
import ./golden { Golden }
import ./grid { Arrow, crossing, extra_paces, is_in_strip, line, paces_in, passed, touches_cell }
import ./pavement { Pavement }
import ./point { Direction, Point }
import ./stone { Lane, Stone, last_lane }

// Each side of a stone is a side of another stone too.
pub proof fn sides_are_shared(pavement: Pavement, one: Stone, side: Int) {
  spec from = pavement.corners(one)[side]
  spec to = pavement.corners(one)[(side + 1) % 4]

  require 0 <= side < 4, is_short_of_last_lane(pavement, one)

  claim any other: Stone { other != one and has_side(pavement, other, from, to) }

  spec stretch = stretch_of(pavement, one, side)
  grid.corner_touches(pavement, one, side)
  grid.corner_touches(pavement, one, (side + 1) % 4)  // The crossing touches both corners' cells.

  // So it's on the stretch, which therefore isn't empty.
  stretch_lies_between_cells(pavement, one, side, crossing(pavement, one))
  ends_are_on_stretch(stretch, crossing(pavement, one))

  // The two ends are different stones, so at least one of them isn't this one.
  spec other = if stretch.end(:entry) == one { stretch.end(:exit) } else { stretch.end(:entry) }
  stretch_lies_between_cells(pavement, one, side, crossing(pavement, other))
  touched_cell_is_corner(pavement, other, from, extra_paces(pavement, one, side))
  touched_cell_is_corner(pavement, other, to, extra_paces(pavement, one, (side + 1) % 4))
  prove other != one and has_side(pavement, other, from, to)
}

pub spec fn has_side(pavement: Pavement, one: Stone, from: Point, to: Point) -> Bool {
  opaque

  pavement.corners(one).has(from) and pavement.corners(one).has(to)
}

// Addresses run out at the last lane, which is far beyond where a visitor can go.
pub spec fn is_short_of_last_lane(pavement: Pavement, one: Stone) -> Bool {
  every family in 0..5 {
    -last_lane < passed(one, pavement.tip(one), family) < last_lane
  }
}

// The part of a lane's line that's within one strip of each other family.
spec data Stretch { pavement: Pavement, lane: Lane, corner: Point, extra: Int }

type Way = entry | exit

spec fn stretch_of(pavement: Pavement, one: Stone, side: Int) -> Stretch {
  require 0 <= side < 4

  lane = if side % 2 == 0 { one.first_lane() } else { one.second_lane() }
  Stretch {
    pavement,
    lane,
    corner: pavement.corners(one)[side],
    extra: extra_paces(pavement, one, side),
  }
}

spec fn Stretch.strip(self, family: Int) -> Int { paces_in(@corner, family) + @extra }

spec fn Stretch.has_addresses(self) -> Bool {
  every family in 0..5 { -last_lane <= @strip(family) < last_lane }
}

spec fn Stretch.is_in_line(self, at: Arrow) -> Bool {
  at.along(@lane.family) == line(@pavement, @lane.family, @lane.number)
}

spec fn Stretch.holds(self, at: Arrow) -> Bool {
  @is_in_line(at) and every family in 0..5 {
    family == @lane.family or is_in_strip(@pavement, at, family, @strip(family))
  }
}

// The other four families are counted on from the stretch's own.
type Other = Int where 1 <= it <= 4

spec fn Stretch.family(self, other: Other) -> Direction { (@lane.family + other) % 5 }

// The stone where the line enters or leaves another family's strip.
spec fn Stretch.gate(self, other: Other, way: Way) -> Stone {
  require @has_addresses()

  family = @family(other)
  is_upper_line = (way == :exit) == (other <= 2)
  number = @strip(family) + if is_upper_line { 1 } else { 0 }
  stone.crossing(@lane, Lane { family, number }) else never
}

spec fn Stretch.milestone(self, at: Arrow) -> Golden { at.along(@family(1)) }

spec fn Stretch.mark(self, other: Other, way: Way) -> Golden {
  opaque

  require @has_addresses()

  @milestone(crossing(@pavement, @gate(other, way)))
}

// Whether one gate is at least as near to the middle of the stretch as another.
spec fn is_inner(way: Way, one: Golden, other: Golden) -> Bool {
  if way == :entry { other.is_at_most(one) } else { one.is_at_most(other) }
}

// The innermost of the first `count` entries, or exits.
spec fn Stretch.innermost(self, way: Way, count: Other) -> Other {
  require @has_addresses()
  decreases count

  if count == 1 { return 1 }
  best = @innermost(way, count - 1)
  if is_inner(way, @mark(best, way), @mark(count, way)) { best } else { count }
}

spec fn Stretch.end(self, way: Way) -> Stone {
  require @has_addresses()

  @gate(@innermost(way, 4), way)
}

proof fn innermost_is_inner(stretch: Stretch, way: Way, count: Other, other: Other) {
  require stretch.has_addresses(), other <= count
  decreases count
  claim is_inner(way, stretch.mark(stretch.innermost(way, count), way), stretch.mark(other, way))

  spec last = stretch.mark(count, way)
  golden.order_is_total(last, last)
  if count > 1 {
    spec best = stretch.mark(stretch.innermost(way, count - 1), way)
    if other < count { innermost_is_inner(stretch, way, count - 1, other) }
    golden.order_is_total(best, last)
    golden.order_is_transitive(last, best, stretch.mark(other, way))
  }
}

// Going along the line, two of the other families' numbers rise, and two fall.
proof fn families_keep_order(stretch: Stretch, other: Other, from: Arrow, to: Arrow) {
  spec family = stretch.family(other)

  require stretch.is_in_line(from), stretch.is_in_line(to)

  claim stretch.milestone(from).is_at_most(stretch.milestone(to))
    == if other <= 2 {
      from.along(family).is_at_most(to.along(family))
    } else {
      to.along(family).is_at_most(from.along(family))
    }

  spec gone = stretch.milestone(to).minus(stretch.milestone(from))
  spec change = if other <= 2 {
    to.along(family).minus(from.along(family))
  } else {
    from.along(family).minus(to.along(family))
  }

  prove gone == change or gone == change.times_phi()
}

proof fn strip_lies_between_gates(stretch: Stretch, other: Other, at: Arrow) {
  spec family = stretch.family(other)

  require stretch.has_addresses(), stretch.is_in_line(at)

  claim is_in_strip(stretch.pavement, at, family, stretch.strip(family))
    == (stretch.mark(other, :entry).is_at_most(stretch.milestone(at))
      and stretch.milestone(at).is_at_most(stretch.mark(other, :exit)))

  families_keep_order(stretch, other, crossing(stretch.pavement, stretch.gate(other, :entry)), at)
  families_keep_order(stretch, other, at, crossing(stretch.pavement, stretch.gate(other, :exit)))
}

proof fn end_is_in_strip(stretch: Stretch, inside: Arrow, way: Way, other: Other) {
  spec family = stretch.family(other)
  spec end = crossing(stretch.pavement, stretch.end(way))

  require stretch.has_addresses(), stretch.holds(inside)

  claim is_in_strip(stretch.pavement, end, family, stretch.strip(family))

  spec mark = stretch.mark(stretch.innermost(way, 4), way)
  innermost_is_inner(stretch, way, 4, other)
  strip_lies_between_gates(stretch, stretch.innermost(way, 4), inside)
  strip_lies_between_gates(stretch, other, inside)
  strip_lies_between_gates(stretch, other, end)
  golden.order_is_transitive(mark, stretch.milestone(inside), stretch.mark(other, :exit))
  golden.order_is_transitive(stretch.mark(other, :entry), stretch.milestone(inside), mark)
}

proof fn ends_are_on_stretch(stretch: Stretch, inside: Arrow) {
  require stretch.has_addresses(), stretch.holds(inside)
  claim stretch.end(:entry) != stretch.end(:exit)
  claim every way: Way { stretch.holds(crossing(stretch.pavement, stretch.end(way))) } by {
    end_is_in_strip(stretch, inside, way, 1)
    end_is_in_strip(stretch, inside, way, 2)
    end_is_in_strip(stretch, inside, way, 3)
    end_is_in_strip(stretch, inside, way, 4)
  }
}

proof fn stretch_lies_between_cells(pavement: Pavement, one: Stone, side: Int, at: Arrow) {
  spec stretch = stretch_of(pavement, one, side)
  spec next = pavement.corners(one)[(side + 1) % 4]
  spec next_extra = extra_paces(pavement, one, (side + 1) % 4)

  require 0 <= side < 4

  claim stretch.holds(at)
    == (touches_cell(pavement, at, stretch.corner, stretch.extra)
      and touches_cell(pavement, at, next, next_extra))

  prove stretch.borders(next, next_extra) by { cases one.family }
  border_lies_between_cells(stretch, next, next_extra, at)
}

// Whether a cell is the one across the line from the stretch's own.
spec fn Stretch.borders(self, corner: Point, extra: Int) -> Bool {
  every family in 0..5 {
    (here, there) = (@strip(family), paces_in(corner, family) + extra)
    if family == @lane.family {
      max(here, there) == @lane.number and min(here, there) == @lane.number - 1
    } else {
      here == there
    }
  }
}

proof fn border_lies_between_cells(stretch: Stretch, corner: Point, extra: Int, at: Arrow) {
  require stretch.borders(corner, extra)
  claim stretch.holds(at)
    == (touches_cell(stretch.pavement, at, stretch.corner, stretch.extra)
      and touches_cell(stretch.pavement, at, corner, extra))

  spec lane = stretch.lane
  golden.order_is_total(at.along(lane.family), line(stretch.pavement, lane.family, lane.number))
}

// The only strips that hold a crossing are the one past each line passed, and the one before each
// of its own two lines.
proof fn strip_is_known(pavement: Pavement, one: Stone, family: Direction, number: Int) {
  spec at = crossing(pavement, one)
  spec last = passed(one, pavement.tip(one), family)
  spec is_own = family == one.family or family == one.second_lane().family

  require is_in_strip(pavement, at, family, number)

  claim number == last or (is_own and number == last - 1)

  prove is_own or at.along(family) != line(pavement, family, last)
  golden.order_is_total(at.along(family), line(pavement, family, last))
  golden.order_is_transitive(
    line(pavement, family, last),
    at.along(family),
    line(pavement, family, number + 1),
  )
  golden.order_is_transitive(
    line(pavement, family, last + 1),
    line(pavement, family, number),
    at.along(family),
  )
}

proof fn touched_cell_is_corner(pavement: Pavement, one: Stone, corner: Point, extra: Int) {
  require touches_cell(pavement, crossing(pavement, one), corner, extra)
  claim pavement.corners(one).has(corner)

  strip_is_known(pavement, one, 0, corner.a + extra)
  strip_is_known(pavement, one, 1, corner.b + extra)
  strip_is_known(pavement, one, 2, corner.c + extra)
  strip_is_known(pavement, one, 3, corner.d + extra)
  strip_is_known(pavement, one, 4, extra)
}
