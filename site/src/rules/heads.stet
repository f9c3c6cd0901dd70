// Which way round a tile lies. Its outline is the same after a half turn, but the stones under it
// aren't. They're fixed by its shape, and by which end is its head. Only tests show that.
import ./landing
import ./matching { lands_on }
import ./motion { Motion }
import ./pavement { Pavement, spacing }
import ./point { Point }
import ./stone { Stone }
import ./stone_facts

// De Bruijn's index of a corner, which is from 1 to 4. A pace in any direction takes one off it.
spec fn rank(on: Pavement, corner: Point) -> Int {
  opaque

  (on.offsets.sum() / spacing - corner.a - corner.b - corner.c - corner.d).floor_mod(5)
}

// A tile's one corner of rank 1 or 4.
spec fn head(on: Pavement, tile: Stone) -> Point {
  opaque

  on.corners(tile)[if rank(on, on.tip(tile)) == 1 { 0 } else { 2 }]
}

// A stone lands on a stone, or a tile lands on a tile with its head on that one's head.
pub spec fn lands_same_way(on: Pavement, motion: Motion, from: Stone, to: Stone) -> Bool {
  opaque

  mine = head(on, from)
  lands_on(on, motion, from, to)
    and (on.level == 0 or (motion.apply(mine) returns _ and motion.apply(mine) == head(on, to)))
}

// Whether the tiles that a motion lands on tiles lie the same way round. Either all do or none
// does, since it shifts every rank alike. It has to keep them, or in a half turn reverse them. A
// stone on the ground has nothing under it, so either way will do.
pub fn keeps_ways(on: Pavement, motion: Motion) -> Bool {
  if on.level == 0 { return true }
  paces = i128(motion.slide.a) + motion.slide.b + motion.slide.c + motion.slide.d
  needed = if motion.has_half_turn() { 2 * (on.offsets.sum() / spacing) } else { 0 }
  (paces - needed) % 5 == 0
}

pub proof fn motion_decides_way(on: Pavement, motion: Motion, from: Stone, to: Stone) {
  require lands_on(on, motion, from, to)
  claim lands_same_way(on, motion, from, to) == keeps_ways(on, motion)

  landing.landing_fixes_tip(on, motion, from, to)
  ends_have_ranks(on, from)
  ends_have_ranks(on, to)
  ranks_decide_heads(on, motion, on.corners(from), head(on, from), on.corners(to), head(on, to))
}

// A tile's ends have ranks 1 and 3, or else 2 and 4.
spec fn is_head(on: Pavement, corners: [Point; 4], corner: Point) -> Bool {
  opaque

  (rank(on, corners[0]), rank(on, corners[2]), corner) == (1, 3, corners[0])
    or (rank(on, corners[0]), rank(on, corners[2]), corner) == (2, 4, corners[2])
}

proof fn ends_have_ranks(on: Pavement, tile: Stone) {
  claim on.corners(tile)[0] == on.tip(tile) and is_head(on, on.corners(tile), head(on, tile))

  stone_facts.tip_is_just_past_its_lines(on, tile)
  stone_facts.stones_are_rhombuses(on, tile)
}

proof fn ranks_decide_heads(
  on: Pavement,
  motion: Motion,
  mine: [Point; 4],
  my_head: Point,
  under: [Point; 4],
  its_head: Point,
) {
  spec near = mine[if motion.has_half_turn() { 2 } else { 0 }]
  spec far = mine[if motion.has_half_turn() { 0 } else { 2 }]

  require is_head(on, mine, my_head), is_head(on, under, its_head)
  require motion.apply(near) returns _, motion.apply(near) == under[0]
  require motion.apply(far) returns _, motion.apply(far) == under[2]

  claim motion.apply(my_head) returns _
  claim keeps_ways(on, motion) == (on.level == 0 or motion.apply(my_head) == its_head)

  motion_shifts_rank(on, motion, near, under[0])
}

proof fn motion_shifts_rank(on: Pavement, motion: Motion, from: Point, to: Point) {
  spec kept = if motion.has_half_turn() { (5 - rank(on, from)) % 5 } else { rank(on, from) }

  require motion.apply(from) returns _, motion.apply(from) == to

  claim keeps_ways(on, motion) == (on.level == 0 or rank(on, to) == kept) by { cases motion.tenths }
}
