// The numbered list of twins that the page shows. A search chooses it, and then it's kept as the
// patch grows.
import ./patch { Patch }
import ./twins { Search, Twin, is_twin, longest_reach, most_listed }

// A row is none once it's no longer a twin, so that the others keep their numbers. `count` is how
// many twins there are within `reach`, and is none until they've been counted.
pub type Roster {
  pub readonly patch: Patch,
  pub readonly reach: F64,
  pub readonly count: Int?,
  pub readonly rows: List<Twin?>,
}
  claim every row in @rows {
    if row is some(twin) { is_twin(@patch, twin.motion, twin.patch) }
  }
  // A count is never left over from another patch.
  claim if @count is some(number) { number == Search(@patch, @reach).count }

pub fn Roster.new(take patch: Patch, reach: F64) -> Roster {
  claim identical(result.patch, patch) and identical(result.reach, reach)
  claim result.count is not none
  claim identical(result.rows, Search(patch, reach).listed.map(twin => some(twin)))

  found = Search(patch, reach)
  Roster { patch, reach, count: found.count, rows: found.listed.map(twin => some(twin)) }
}

// The reach of the next search to offer, if there's room for more twins and farther to go.
pub fn Roster.wider_reach(self) -> F64? {
  if @rows.count(row => row is not none) >= most_listed or @reach >= longest_reach { return none }
  min(@reach * 2.0, longest_reach)
}
