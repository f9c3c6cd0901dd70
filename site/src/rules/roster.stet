// The numbered list of twins that the page shows. A search chooses it, and then it's kept as the
// patch grows.
import ./heads
import ./likeness { Surroundings }
import ./matching { counterpart, lands_on }
import ./patch { Patch }
import ./stone { Stone }
import ./twins { Search, Twin, can_join, is_twin, longest_reach, most_listed }

// A row is none once it's no longer a twin, so that the others keep their numbers. `count` is how
// many twins there are within `reach`, and is none until they've been counted.
pub type Roster {
  pub readonly patch: Patch,
  pub readonly reach: F64,
  pub readonly count: Int?,
  pub readonly rows: List<Twin?>,
}
  claim every row in @rows {
    if row is some(twin) { is_twin(@patch, twin.motion, twin.patch) }
  }
  // A count is never left over from another patch.
  claim if @count is some(number) { number == Search(@patch, @reach).count }

pub fn Roster.new(take patch: Patch, reach: F64) -> Roster {
  claim identical(result.patch, patch) and identical(result.reach, reach)
  claim result.count is not none
  claim identical(result.rows, Search(patch, reach).listed.map(twin => some(twin)))

  found = Search(patch, reach)
  Roster { patch, reach, count: found.count, rows: found.listed.map(twin => some(twin)) }
}

// How many rows are still twins.
pub fn Roster.listed_count(self) -> Int { @rows.count(row => row is not none) }

// The indexes of the listed twins that are out of reach, since an added stone moves the centers.
pub fn Roster.rows_beyond_reach(self) -> List<Int> {
  var beyond = List<Int>()
  for index, row in @rows {
    twin = row else continue
    if twin.patch.center.distance_to(@patch.center) > @reach { beyond.push(index) }
  }

  beyond
}

// The reach of the next search to offer, if there's room for more twins and farther to go.
pub fn Roster.wider_reach(self) -> F64? {
  if @listed_count() >= most_listed or @reach >= longest_reach { return none }
  min(@reach * 2.0, longest_reach)
}

pub type Refusal = already_in | too_far | laid_differently | overlapping

// Why a stone can't be added while this twin is on show, if it can't.
pub fn refusal(patch: Patch, twin: Twin, stone: Stone) -> Refusal? {
  claim if is_twin(patch, twin.motion, twin.patch) {
    (result is none)
      == (not patch.stones.has(stone)
        and can_join(patch, patch.on.center(stone))
        and can_follow(patch, twin, stone))
  }

  if patch.stones.has(stone) { return :already_in }
  if not can_join(patch, patch.on.center(stone)) { return :too_far }
  if gained_by(twin, patch, stone) is not none { return none }
  if counterpart(patch.on, twin.motion, stone) is none { :laid_differently } else { :overlapping }
}

// The twin has a stone where this one lands, and with those two, the patch and the twin still have
// none in common.
spec fn can_follow(patch: Patch, twin: Twin, stone: Stone) -> Bool {
  opaque

  any other: Stone {
    lands_on(patch.on, twin.motion, stone, other)
      and every mine in patch.stones + [stone] { not (twin.patch.stones + [other]).has(mine) }
  }
}

// The stone that a twin gains when the patch gains this one, if it's still a twin then.
fn gained_by(twin: Twin, patch: Patch, stone: Stone) -> Stone? {
  claim if is_twin(patch, twin.motion, twin.patch) {
    (result is not none) == can_follow(patch, twin, stone)
  }

  claim if is_twin(patch, twin.motion, twin.patch) and result is some(other) {
    is_twin(patch.plus(stone), twin.motion, twin.patch.plus(other))
  }

  other = try counterpart(patch.on, twin.motion, stone)
  if other == stone or patch.stones.has(other) or twin.patch.stones.has(stone) { return none }

  // The motion lays the patch's tiles the same way round, and so this one too.
  proof if is_twin(patch, twin.motion, twin.patch) {
    heads.motion_decides_way(patch.on, twin.motion, patch.stones[0], twin.patch.stones[0])
    heads.motion_decides_way(patch.on, twin.motion, stone, other)
  }

  other
}

spec fn grew_from(grown: Twin, twin: Twin) -> Bool {
  opaque

  size = twin.patch.stones.size
  grown.motion == twin.motion
    and grown.patch.stones.size == size + 1
    and grown.patch.stones[..size] == twin.patch.stones
}

// Adds a stone to the patch, and its match to each twin. They then have to be counted again.
pub fn Roster.plus(self, stone: Stone) -> Roster {
  require not @patch.stones.has(stone)
  claim result.patch.on == @patch.on and result.patch.stones == @patch.stones + [stone]
  claim identical(result.reach, @reach) and result.rows.size == @rows.size
  claim every i in 0..@rows.size {
    (result.rows[i] is not none) == (@rows[i] is some(twin) and can_follow(@patch, twin, stone))
  }

  // No row comes to mean another place, or to face another way.
  claim every i in 0..@rows.size {
    if result.rows[i] is some(grown) { @rows[i] is some(twin) and grew_from(grown, twin) }
  }

  patch = @patch.plus(stone)
  var surroundings = Surroundings(patch.on, patch.center), rows = List<Twin?>()
  for done, row in @rows {
    invariant rows.size == done
    invariant every i in 0..done {
      if rows[i] is some(grown) {
        @rows[i] is some(twin)
          and grew_from(grown, twin)
          and is_twin(patch, grown.motion, grown.patch)
      }
    }

    if row is some(twin) and gained_by(twin, @patch, stone) is some(other) {
      likeness = surroundings.compare(twin.motion)
      rows.push(Twin { patch: twin.patch.plus(other), motion: twin.motion, likeness })
    } else {
      rows.push(none)
    }
  }

  Roster { patch, reach: @reach, count: none, rows }
}

pub fn Roster.counted(self) -> Roster {
  claim result.count is not none
  claim identical(result, Roster { ..self, count: result.count })

  Roster { ..self, count: Search(@patch, @reach).count }
}
