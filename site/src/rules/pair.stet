// The two stones that are at one point of a split picture.
import ./link { Link }
import ./matching { counterpart, lands_on }
import ./motion { Motion }
import ./outlook { Side }
import ./pavement { Pavement }
import ./spot { Spot }
import ./stone { Stone }

pub data Pair { original: Stone, twin: Stone, is_same: Bool }

pub fn Pair.stone_at(self, side: Side) -> Stone {
  if side == :twin { @twin } else { @original }
}

// `mine` and `twins` are the stones under the point. On a joint or a corner, rounding may have put
// them on different sides of it, so either one that has a match is paired with that instead.
pub fn Pair.of(on: Pavement, motion: Motion, mine: Stone, twins: Stone) -> Pair {
  claim result.original == mine or result.twin == twins
  claim result.is_same
    == (lands_on(on, motion, result.original, result.twin)
      or lands_on(on, motion.inverse(), result.twin, result.original))

  // No stone that has a match is ever said to be laid differently.
  claim if not result.is_same {
    result.original == mine and result.twin == twins and every other: Stone {
      not lands_on(on, motion, mine, other) and not lands_on(on, motion.inverse(), twins, other)
    }
  }

  if counterpart(on, motion, mine) is some(twin) {
    return Pair { original: mine, twin, is_same: true }
  }

  if counterpart(on, motion.inverse(), twins) is some(original) {
    return Pair { original, twin: twins, is_same: true }
  }

  Pair { original: mine, twin: twins, is_same: false }
}

// `spot` is at the patch's end, in the level's own units.
pub fn Pair.at(on: Pavement, link: Link, spot: Spot) -> Pair {
  across = link.carry(spot * on.side()) / on.side()
  Pair.of(on, link.motion, on.stone_under(spot), on.stone_under(across))
}
