// Finds a patch's twins.
import ./matching { counterpart, lands_on }
import ./motion { Motion, facings }
import ./patch { Patch }
import ./stone { Lane, Stone, crossing }

pub const most_listed = 6

// `motion` takes the original patch to this one.
pub data Twin { patch: Patch, motion: Motion }

// One motion lands every stone of the original exactly on a stone of the twin, and the two have no
// stone in common.
spec fn is_twin(original: Patch, twin: Twin) -> Bool {
  twin.patch.on == original.on
    and twin.patch.stones.size == original.stones.size
    and every i in 0..original.stones.size {
      lands_on(original.on, twin.motion, original.stones[i], twin.patch.stones[i])
        and not original.stones.has(twin.patch.stones[i])
    }
}

// `count` twins have their centers within `reach` of the patch's. The page gets its twins only from
// here.
pub type Search {
  pub readonly patch: Patch,
  pub readonly reach: F64,
  pub readonly count: Int,
  pub readonly nearest: List<Twin>,
}
  claim every twin in @nearest { is_twin(@patch, twin) }
  claim @nearest.size == min(@count, most_listed)

pub fn Search.new(take patch: Patch, reach: F64) -> Search {
  var found = List<Twin>(), places = Set<List<Stone>>()
  for facing in facings {
    for motion in motions_to_try(patch, facing, reach) {
      invariant every twin in found { is_twin(patch, twin) }

      twin = twin_by(patch, motion) else continue

      // A symmetric patch fits one place in several ways, and the first is the plainest.
      place = twin.patch.stones.sorted_by(it => (Int(it.shape), it.family, it.first, it.second))
      if places.has(place) or twin.patch.center.distance_to(patch.center) > reach { continue }
      places.add(place)
      found.push(twin)
    }
  }

  count = found.size
  found.sort_by(twin => twin.patch.center.distance_to(patch.center))
  found.truncate(most_listed)
  Search { patch, reach, count, nearest: found }
}

// A twin has to have a stone where the patch's first one lands, so those are the places to try.
fn motions_to_try(patch: Patch, facing: Motion, reach: F64) -> List<Motion> {
  (on, first) = (patch.on, patch.stones[0])
  turned = crossing(
    Lane { family: facing.apply_to_family(first.family), number: 0 },
    Lane { family: facing.apply_to_family(first.second_lane().family), number: 0 },
  ) else panic("a motion keeps two families apart")
  new_tip = on.corners(first)[if facing.has_half_turn() { 2 } else { 0 }]
  on.candidates(turned.shape, turned.family, patch.center, reach + patch.radius)
    .map(target => facing.taking(new_tip, on.tip(target)))
}

fn twin_by(patch: Patch, motion: Motion) -> Twin? {
  claim if result is some(twin) { is_twin(patch, twin) }

  var stones = List<Stone>()
  for done, stone in patch.stones {
    invariant stones.size == done
    invariant every i in 0..done { lands_on(patch.on, motion, patch.stones[i], stones[i]) }

    stones.push(try counterpart(patch.on, motion, stone))
  }

  own = Set.of(patch.stones)
  if stones.any(stone => own.has(stone)) { return none }
  Twin { patch: try Patch.of(patch.on, stones), motion }
}
