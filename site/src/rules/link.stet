// How the ground round a patch lies on the ground round its twin.
import ./camera { farthest }
import ./motion { Motion }
import ./patch { Patch }
import ./spot { Spot }

// A spot that's carried across and back may be out by nearly this many paces, at the plaza's edge.
const rounding = 0.004

// `from` and `to` are the two centers, in paces on the ground. `motion` takes one to the other.
pub data Link { from: Spot, to: Spot, motion: Motion }

pub fn Link.between(original: Patch, twin: Patch, motion: Motion) -> Link {
  Link { from: original.center * original.on.side(), to: twin.center * twin.on.side(), motion }
}

// Going by two fixed paces keeps this smooth far from the patch, where a bearing is too coarse.
pub fn Link.carry(self, spot: Spot) -> Spot {
  (east, south) = (@motion.apply_to_step(Spot { x: 1.0 }), @motion.apply_to_step(Spot { y: 1.0 }))
  @to + (east * (spot.x - @from.x) + south * (spot.y - @from.y))
}

// Whether a camera can stand both over this spot, and over the one that it's carried to.
pub fn Link.allows(self, spot: Spot) -> Bool {
  spot.is_within(farthest) and @carry(spot).is_within(farthest)
}

// Where a move ends. One that would cross the edge at the twin's end slides along it.
pub fn Link.end_of_move(self, start: Spot, wanted: Spot) -> Spot {
  claim if @allows(start) { @allows(result) }
  claim if @allows(wanted) { result == wanted }

  if @allows(wanted) { return wanted }
  (beyond, limit) = (@carry(wanted), farthest - rounding)
  back = Link { from: @to, to: @from, motion: @motion.inverse() }
  slid = back.carry(Spot { x: beyond.x.clamp(-limit, limit), y: beyond.y.clamp(-limit, limit) })
  if @allows(slid) { return slid }

  // Both ends are up against the edge, so go straight on as far as they can.
  var reached = start, refused = wanted
  for _ in 0..60 {
    halfway = (reached + refused) / 2.0
    if @allows(halfway) { reached = halfway } else { refused = halfway }
  }

  reached
}
