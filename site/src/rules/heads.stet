// Which way round a tile lies. Its outline is the same after a half turn, but the stones under it
// aren't. They're fixed by its shape, and by which end is its head. Only tests show that.
import ./landing
import ./matching { lands_on }
import ./motion { Motion }
import ./pavement { Pavement, spacing }
import ./point { Point }
import ./stone { Stone }

// De Bruijn's index of a corner, which is from 1 to 4. A pace in any direction takes one off it.
spec fn rank(on: Pavement, corner: Point) -> Int {
  opaque

  (on.offsets.sum() / spacing - corner.a - corner.b - corner.c - corner.d).floor_mod(5)
}

// A tile's one corner of rank 1 or 4.
spec fn head(on: Pavement, tile: Stone) -> Point {
  opaque

  on.corners(tile)[if rank(on, on.tip(tile)) == 1 { 0 } else { 2 }]
}

// A stone lands on a stone, or a tile lands on a tile with its head on that one's head.
pub spec fn lands_same_way(on: Pavement, motion: Motion, from: Stone, to: Stone) -> Bool {
  opaque

  mine = head(on, from)
  lands_on(on, motion, from, to)
    and (on.level == 0 or (motion.apply(mine) returns _ and motion.apply(mine) == head(on, to)))
}

// Whether the tiles that a motion lands on tiles lie the same way round. Either all do or none
// does, since it shifts every rank alike. It has to keep them, or in a half turn reverse them. A
// stone on the ground has nothing under it, so either way will do.
pub fn keeps_ways(on: Pavement, motion: Motion) -> Bool {
  if on.level == 0 { return true }
  paces = i128(motion.slide.a) + motion.slide.b + motion.slide.c + motion.slide.d
  needed = if motion.has_half_turn() { 2 * (on.offsets.sum() / spacing) } else { 0 }
  (paces - needed) % 5 == 0
}

pub proof fn motion_decides_way(on: Pavement, motion: Motion, from: Stone, to: Stone) {
  require lands_on(on, motion, from, to)
  claim lands_same_way(on, motion, from, to) == keeps_ways(on, motion)

  spec (mine, under) = (on.corners(from), on.corners(to))
  landing.landing_fixes_tip(on, motion, from, to)
  ends_have_ranks(on, from)
  ends_have_ranks(on, to)

  // `near` is the end that lands on the other tile's tip.
  spec is_reversed = motion.has_half_turn()
  spec (near, far) = if is_reversed { (mine[2], mine[0]) } else { (mine[0], mine[2]) }
  prove motion.apply(near) == under[0] and motion.apply(far) == under[2]
  prove mine[0] != mine[2] and under[0] != under[2]
  motion_shifts_rank(on, motion, near, under[0])

  // Each of those two is its tile's head just if its rank, as the motion should leave it, is 1.
  spec kept = if is_reversed { 5 - rank(on, near) } else { rank(on, near) }
  prove kept == if head(on, from) == near { 1 } else { 2 }
  prove rank(on, under[0]) == if head(on, to) == under[0] { 1 } else { 2 }
}

proof fn ends_have_ranks(on: Pavement, tile: Stone) {
  spec (tip, far) = (on.corners(tile)[0], on.corners(tile)[2])
  claim tip == on.tip(tile)
  claim (rank(on, tip), rank(on, far), head(on, tile)) == (1, 3, tip)
    or (rank(on, tip), rank(on, far), head(on, tile)) == (2, 4, far)

  landing.tip_is_just_past_its_lines(on, tile)
  landing.stones_are_rhombuses(on, tile)
}

proof fn motion_shifts_rank(on: Pavement, motion: Motion, from: Point, to: Point) {
  spec kept = if motion.has_half_turn() { (5 - rank(on, from)) % 5 } else { rank(on, from) }

  require motion.apply(from) returns _, motion.apply(from) == to

  claim keeps_ways(on, motion) == (on.level == 0 or rank(on, to) == kept) by { cases motion.tenths }
}
