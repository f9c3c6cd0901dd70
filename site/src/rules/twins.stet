// Finds a patch's twins.
import ./heads { keeps_ways, lands_same_way }
import ./landing
import ./likeness { Likeness, Surroundings }
import ./matching { counterpart, lands_on }
import ./motion { Motion, facings }
import ./patch { Patch }
import ./spot { Spot }
import ./stone { Lane, Stone, crossing }

pub const most_listed = 6

// These are in sides of the patch's own tiles.
pub const first_reach = 25.0
pub const longest_reach = 200.0

// Whether a stone here can join the patch. One that's farther off starts a new one.
pub fn can_join(patch: Patch, spot: Spot) -> Bool {
  patch.center.distance_to(spot) < patch.radius + first_reach
}

// `motion` takes the original patch to this one.
pub data Twin { patch: Patch, motion: Motion, likeness: Likeness }

// One motion lands every stone of the original exactly on a stone of the twin, and every tile the
// same way round. The two have none in common.
pub spec fn is_twin(original: Patch, motion: Motion, twin: Patch) -> Bool {
  opaque

  twin.on == original.on
    and twin.stones.size == original.stones.size
    and every i in 0..original.stones.size {
      lands_same_way(original.on, motion, original.stones[i], twin.stones[i])
        and not original.stones.has(twin.stones[i])
    }
}

// Whether the search looks at a stone. Floats decide that, and only tests show that it takes in the
// first stone of every twin within reach.
spec fn is_surveyed(patch: Patch, reach: F64, stone: Stone) -> Bool {
  opaque

  patch.on.candidates(stone.shape, stone.family, patch.center, reach + patch.radius).has(stone)
}

// `copy_by` is proved to give a twin just when the motion leads to one.
spec fn leads_to_nearby_twin(patch: Patch, reach: F64, motion: Motion) -> Bool {
  opaque

  copy_by(patch, motion) returns _
    and copy_by(patch, motion) is some(twin)
    and twin.center.distance_to(patch.center) <= reach
    and is_surveyed(patch, reach, twin.stones[0])
}

// `count` twins have their centers within `reach` of the patch's.
pub type Search {
  pub readonly patch: Patch,
  pub readonly reach: F64,
  pub readonly count: Int,
  pub readonly listed: List<Twin>,
}
  claim every twin in @listed { is_twin(@patch, twin.motion, twin.patch) }
  claim every twin in @listed { twin.patch.center.distance_to(@patch.center) <= @reach }
  // The page says that it found no twin only if there's none to find, and otherwise shows one.
  claim every motion: Motion {
    if leads_to_nearby_twin(@patch, @reach, motion) { @count > 0 }
  }
  claim (@count == 0) == @listed.is_empty()

pub fn Search.new(take patch: Patch, reach: F64) -> Search {
  found = twins_within(patch, reach)
  places = best_at_each_place(found)
  listed = shortlist(found, places).map(index => found[index])
  Search { patch, reach, count: places.size, listed }
}

// Every way in which the patch fits somewhere else, nearest first.
fn twins_within(patch: Patch, reach: F64) -> List<Twin> {
  claim every twin in result { is_twin(patch, twin.motion, twin.patch) }
  claim every twin in result { twin.patch.center.distance_to(patch.center) <= reach }
  claim every way: Motion {
    if leads_to_nearby_twin(patch, reach, way) {
      any twin in result { twin.motion == way }
    }
  }

  var found = List<Twin>(), surroundings = Surroundings(patch.on, patch.center)
  motions = motions_to_try(patch, reach)
  for done, motion in motions {
    invariant every i in 0..done {
      if leads_to_nearby_twin(patch, reach, motions[i]) {
        any twin in found { twin.motion == motions[i] }
      }
    }

    moved = copy_by(patch, motion) else continue
    if moved.center.distance_to(patch.center) <= reach {
      found.push(Twin { patch: moved, motion, likeness: surroundings.compare(motion) })
    }
  }

  found.sort_by(twin => twin.patch.center.distance_to(patch.center))
  found
}

// A symmetric patch fits one place in several ways. This gives the index of the one that's most
// alike.
fn best_at_each_place(found: [Twin]) -> List<Int> {
  claim result.is_empty() == found.is_empty()

  var best = Map<List<Stone>, Int>()
  for index, twin in found {
    place = twin.patch.stones.sorted_by(it => (Int(it.shape), it.family, it.first, it.second))
    edit kept = best.get_or_insert(place, index)
    if twin.likeness.radius > found[kept].likeness.radius { kept = index }
  }

  best.values()
}

// Takes the nearest and the most alike by turns, and passes over any that overlaps one already
// taken.
fn shortlist(found: [Twin], places: [Int]) -> List<Int> {
  claim result.is_empty() == places.is_empty()

  var left: List<Int> = places.list(), taken = List<Int>()
  while taken.size < most_listed {
    next = if taken.size % 2 == 0 {
      left.min()
    } else {
      left.max_by(index => found[index].likeness.radius)
    }

    pick = next else break
    taken.push(pick)
    covered = Set.of(found[pick].patch.stones)
    left.retain(index => not found[index].patch.stones.any(stone => covered.has(stone)))
  }

  taken.sorted()
}

fn motions_to_try(patch: Patch, reach: F64) -> List<Motion> {
  claim every way: Motion {
    if leads_to_nearby_twin(patch, reach, way) { result.has(way) }
  } by {
    prove way.faces_like(facings[way.tenths + if way.is_mirrored { 10 } else { 0 }])
  }

  var motions = List<Motion>()
  for done, facing in facings {
    invariant every way: Motion {
      every i in 0..done {
        if leads_to_nearby_twin(patch, reach, way) and way.faces_like(facings[i]) {
          motions.has(way)
        }
      }
    }

    motions.append(motions_facing(patch, facing, reach))
  }

  motions
}

// A twin has to have a stone where the patch's first one lands, so those are the places to try.
fn motions_facing(patch: Patch, facing: Motion, reach: F64) -> List<Motion> {
  claim every way: Motion {
    if way.faces_like(facing) and leads_to_nearby_twin(patch, reach, way) { result.has(way) }
  }

  (on, first) = (patch.on, patch.stones[0])
  turned = crossing(
    Lane { family: facing.apply_to_family(first.family), number: 0 },
    Lane { family: facing.apply_to_family(first.second_lane().family), number: 0 },
  ) else panic("a motion keeps two families apart")
  new_tip = on.corners(first)[if facing.has_half_turn() { 2 } else { 0 }]
  targets = on.candidates(turned.shape, turned.family, patch.center, reach + patch.radius)
  motions = targets.map(target => facing.taking(new_tip, on.tip(target)))
  prove every way: Motion {
    if way.faces_like(facing) and leads_to_nearby_twin(patch, reach, way) { motions.has(way) }
  } by {
    if copy_by(patch, way) returns some(twin) {
      spec target = twin.stones[0]
      prove lands_on(on, way, first, target)
      landing.landing_fixes_tip(on, way, first, target)
      prove target.shape == turned.shape and target.family == turned.family
      prove targets.has(target)
      prove facing.taking(new_tip, on.tip(target)) returns _
      prove way.apply(new_tip) returns _
      motion.one_point_fixes_slide(facing, way, new_tip, on.tip(target))
    }
  }

  motions
}

fn copy_by(patch: Patch, motion: Motion) -> Patch? {
  claim if result is some(twin) { is_twin(patch, motion, twin) }
  claim every twin: Patch {
    if is_twin(patch, motion, twin) { result is some(found) and found.stones == twin.stones }
  }

  is_same_way = keeps_ways(patch.on, motion)
  prove every from: Stone, to: Stone {
    if lands_on(patch.on, motion, from, to) {
      lands_same_way(patch.on, motion, from, to) == is_same_way
    }
  } by {
    heads.motion_decides_way(patch.on, motion, from, to)
  }

  if not is_same_way { return none }
  var stones = List<Stone>()
  for done, stone in patch.stones {
    invariant stones.size == done
    invariant every i in 0..done { lands_on(patch.on, motion, patch.stones[i], stones[i]) }
    invariant every twin: Patch {
      if is_twin(patch, motion, twin) {
        every i in 0..done { stones[i] == twin.stones[i] }
      }
    }

    stones.push(try counterpart(patch.on, motion, stone))
  }

  own = Set.of(patch.stones)
  if stones.any(stone => own.has(stone)) { return none }
  Patch.of(patch.on, stones)
}
