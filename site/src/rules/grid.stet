// The grid of lines that lies behind the pavement, in exact numbers. Only proofs use this file.
import ./golden { Golden }
import ./pavement { Pavement, spacing }
import ./point { Direction, Point }
import ./stone { Stone }

// Any arrow in the plane is fixed by how far it goes in the first two directions.
pub spec data Arrow { p: Golden = Golden {}, q: Golden = Golden {} }

pub spec fn Arrow.minus(self, other: Arrow) -> Arrow {
  Arrow { p: @p.minus(other.p), q: @q.minus(other.q) }
}

pub spec fn over_phi(x: Golden) -> Golden { x.times_phi().minus(x) }

// How far an arrow goes in a direction. This follows from 2 cos 72° = 1 / φ.
pub spec fn Arrow.along(self, direction: Int) -> Golden {
  match direction {
    0 => @p
    1 => @q
    2 => over_phi(@q).minus(@p)
    3 => Golden {}.minus(over_phi(@p.plus(@q)))
    else => over_phi(@p).minus(@q)
  }
}

// How far a line of the grid is from the origin.
pub spec fn line(pavement: Pavement, family: Direction, number: Int) -> Golden {
  Golden { ones: number * spacing - pavement.offsets[family] }
}

// The arrow from the origin to where a stone's two lines cross.
pub spec fn crossing(pavement: Pavement, stone: Stone) -> Arrow {
  opaque
  spec partner = stone.shape.partner_of(stone.family)
  claim result.along(stone.family) == line(pavement, stone.family, stone.first)
  claim result.along(partner) == line(pavement, partner, stone.second)

  first = line(pavement, stone.family, stone.first)
  second = line(pavement, stone.shape.partner_of(stone.family), stone.second)
  turned = Arrow {
    p: first,
    q: if stone.shape == :thick { second } else { first.plus(second).times_phi() },
  }

  Arrow { p: turned.along((5 - stone.family) % 5), q: turned.along((6 - stone.family) % 5) }
}

pub spec fn paces_in(corner: Point, direction: Int) -> Int {
  match direction {
    0 => corner.a
    1 => corner.b
    2 => corner.c
    3 => corner.d
    else => 0
  }
}

// The last line of a family before a stone's crossing, as read from the stone's tip.
pub spec fn passed(stone: Stone, tip: Point, family: Int) -> Int {
  paces_in(tip, family) - paces_in(tip, stone.family) + stone.first
}

// Whether an arrow ends on a line, or between that one and the next.
pub spec fn has_just_passed(pavement: Pavement, at: Arrow, family: Direction, number: Int) -> Bool {
  line(pavement, family, number).is_at_most(at.along(family))
    and not line(pavement, family, number + 1).is_at_most(at.along(family))
}

// This is de Bruijn's rule for where a stone goes.
pub spec fn is_tip(pavement: Pavement, stone: Stone, tip: Point) -> Bool {
  passed(stone, tip, stone.shape.partner_of(stone.family)) == stone.second
    and every family in 0..5 {
      has_just_passed(pavement, crossing(pavement, stone), family, passed(stone, tip, family))
    }
}

// Whether an arrow ends in the strip from a line to the next, with both lines included.
pub spec fn is_in_strip(pavement: Pavement, at: Arrow, family: Direction, number: Int) -> Bool {
  line(pavement, family, number).is_at_most(at.along(family))
    and at.along(family).is_at_most(line(pavement, family, number + 1))
}

pub proof fn crossing_is_in_strips(pavement: Pavement, stone: Stone, tip: Point) {
  spec at = crossing(pavement, stone)

  require is_tip(pavement, stone, tip)

  claim every family in 0..5 {
    is_in_strip(pavement, at, family, passed(stone, tip, family))
  } by {
    golden.order_is_total(at.along(family), line(pavement, family, passed(stone, tip, family) + 1))
  }
}

// No three lines meet.
pub proof fn crossings_differ(pavement: Pavement, one: Stone, other: Stone) {
  require one != other
  claim crossing(pavement, one) != crossing(pavement, other)
}

// A corner stands for a cell of the grid. Adding `extra` to its counts gives the lines just below
// that cell.
pub spec fn touches_cell(pavement: Pavement, at: Arrow, corner: Point, extra: Int) -> Bool {
  every family in 0..5 {
    is_in_strip(pavement, at, family, paces_in(corner, family) + extra)
  }
}

pub spec fn extra_paces(pavement: Pavement, stone: Stone, index: Int) -> Int {
  require 0 <= index < 4

  below = if index == 1 or index == 2 { stone.first - 1 } else { stone.first }
  below - paces_in(pavement.corners(stone)[index], stone.family)
}

pub proof fn corner_touches(pavement: Pavement, stone: Stone, index: Int) {
  require 0 <= index < 4
  claim touches_cell(
    pavement,
    crossing(pavement, stone),
    pavement.corners(stone)[index],
    extra_paces(pavement, stone, index),
  ) by {
    cases stone.family
  }

  crossing_is_in_strips(pavement, stone, pavement.tip(stone))
}
