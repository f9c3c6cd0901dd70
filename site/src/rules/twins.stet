// Finds a patch's twins.
import ./likeness { Likeness, Surroundings }
import ./matching { counterpart, lands_on }
import ./motion { Motion, facings }
import ./patch { Patch }
import ./stone { Lane, Stone, crossing }

const most_listed = 6

// These are in sides of the patch's own tiles.
pub const first_reach = 25.0
const longest_reach = 200.0

// `motion` takes the original patch to this one.
pub data Twin { patch: Patch, motion: Motion, likeness: Likeness }

// One motion lands every stone of the original exactly on a stone of the twin, and the two have no
// stone in common.
spec fn is_twin(original: Patch, motion: Motion, twin: Patch) -> Bool {
  opaque

  twin.on == original.on
    and twin.stones.size == original.stones.size
    and every i in 0..original.stones.size {
      lands_on(original.on, motion, original.stones[i], twin.stones[i])
        and not original.stones.has(twin.stones[i])
    }
}

// `count` twins have their centers within `reach` of the patch's. The page gets its twins only from
// here.
pub type Search {
  pub readonly patch: Patch,
  pub readonly reach: F64,
  pub readonly count: Int,
  pub readonly listed: List<Twin>,
}
  claim every twin in @listed { is_twin(@patch, twin.motion, twin.patch) }

pub fn Search.new(take patch: Patch, reach: F64) -> Search {
  found = twins_within(patch, reach)
  places = best_at_each_place(found)
  listed = shortlist(found, places).map(index => found[index])
  Search { patch, reach, count: places.size, listed }
}

// The reach of the next search to offer, if there's room for more twins and farther to go.
pub fn Search.wider_reach(self) -> F64? {
  if @listed.size >= most_listed or @reach >= longest_reach { return none }
  min(@reach * 2.0, longest_reach)
}

// Every way in which the patch fits somewhere else, nearest first.
fn twins_within(patch: Patch, reach: F64) -> List<Twin> {
  claim every twin in result { is_twin(patch, twin.motion, twin.patch) }

  var found = List<Twin>(), surroundings = Surroundings(patch.on, patch.center)
  for motion in facings.flat_map(facing => motions_to_try(patch, facing, reach)) {
    invariant every twin in found { is_twin(patch, twin.motion, twin.patch) }

    moved = copy_by(patch, motion) else continue
    if moved.center.distance_to(patch.center) <= reach {
      found.push(Twin { patch: moved, motion, likeness: surroundings.compare(motion) })
    }
  }

  found.sort_by(twin => twin.patch.center.distance_to(patch.center))
  found
}

// A symmetric patch fits one place in several ways. This gives the index of the one that's most
// alike.
fn best_at_each_place(found: [Twin]) -> List<Int> {
  var best = Map<List<Stone>, Int>()
  for index, twin in found {
    place = twin.patch.stones.sorted_by(it => (Int(it.shape), it.family, it.first, it.second))
    edit kept = best.get_or_insert(place, index)
    if twin.likeness.radius > found[kept].likeness.radius { kept = index }
  }

  best.values()
}

// Takes the nearest and the most alike by turns, and passes over any that overlaps one already
// taken.
fn shortlist(found: [Twin], places: [Int]) -> List<Int> {
  var left: List<Int> = places.list(), taken = List<Int>()
  while taken.size < most_listed {
    next = if taken.size % 2 == 0 {
      left.min()
    } else {
      left.max_by(index => found[index].likeness.radius)
    }

    pick = next else break
    taken.push(pick)
    covered = Set.of(found[pick].patch.stones)
    left.retain(index => not found[index].patch.stones.any(stone => covered.has(stone)))
  }

  taken.sorted()
}

// A twin has to have a stone where the patch's first one lands, so those are the places to try.
fn motions_to_try(patch: Patch, facing: Motion, reach: F64) -> List<Motion> {
  (on, first) = (patch.on, patch.stones[0])
  turned = crossing(
    Lane { family: facing.apply_to_family(first.family), number: 0 },
    Lane { family: facing.apply_to_family(first.second_lane().family), number: 0 },
  ) else panic("a motion keeps two families apart")
  new_tip = on.corners(first)[if facing.has_half_turn() { 2 } else { 0 }]
  on.candidates(turned.shape, turned.family, patch.center, reach + patch.radius)
    .map(target => facing.taking(new_tip, on.tip(target)))
}

fn copy_by(patch: Patch, motion: Motion) -> Patch? {
  claim if result is some(twin) { is_twin(patch, motion, twin) }

  var stones = List<Stone>()
  for done, stone in patch.stones {
    invariant stones.size == done
    invariant every i in 0..done { lands_on(patch.on, motion, patch.stones[i], stones[i]) }

    stones.push(try counterpart(patch.on, motion, stone))
  }

  own = Set.of(patch.stones)
  if stones.any(stone => own.has(stone)) { return none }
  Patch.of(patch.on, stones)
}
