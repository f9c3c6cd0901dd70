import json { Json }
import ./motifs { Motif }
import ./pavement { Level }

pub type Coordinate = F64 where -2e12 <= it <= 2e12

// A motif, and where on its level it was first found.
pub data Entry { motif: Motif, level: Level, x: Coordinate, y: Coordinate }
Entry is Json

pub type Album { pub readonly entries: List<Entry> = [] }
  // No motif is in the album twice.
  // allow(slow-guard): There are 13 motifs, so the test ends by the 14th entry.
  claim every later in 0..@entries.size {
    every earlier in 0..later { @entries[earlier].motif != @entries[later].motif }
  }

pub Album is Json

pub fn Album.new() -> Album { Album {} }

pub fn Album.entry_for(self, motif: Motif) -> Entry? {
  @entries.first_where(entry => entry.motif == motif)
}

// Returns whether the motif is new. An earlier find is never lost or replaced.
pub fn Album.add(edit self, entry: Entry) -> Bool {
  claim result == every earlier in old @entries { earlier.motif != entry.motif }
  claim identical(@entries, if result { old @entries + [entry] } else { old @entries })

  if @entry_for(entry.motif) is not none { return false }
  @entries.push(entry)
  true
}
