// The visitor's album, and the corner that she's looking at.
import storage
import ../rules/album { Album, Entry }
import ../rules/motifs { Junction, Motif }
import ../rules/patch { Patch }
import ../rules/pavement { levels }
import ../rules/spot { Spot }
import ./viewpoint

live saved = storage.slot("album", Album())
pub live found_count = @saved.value.entries.size

// The next find ends this, even if storage is too full to save it.
pub live is_unreadable = @saved.is_unreadable and @found_count == 0

// `news` has the motifs that this sighting added to the album.
pub type Focus =
  | nothing
  | sighting(patch: Patch, motif: Motif, news: List<Motif>)
  | hint(junction: Junction, motif: Motif)

pub var focus = Focus.nothing

// In a short panel, the words about it may have been scrolled away.
fn focus_on(take next: Focus) {
  @focus = next
  Window.scroll_into_view("sighting")
}

pub fn is_found(motif: Motif) -> Bool { @saved.value.entry_for(motif) is not none }

pub fn tap(pixel: Spot) {
  junction = junction_at(pixel)
  (seen, spot) = (junction.motifs(), junction.spot())
  var news = List<Motif>()
  for motif in seen {
    entry = Entry { motif, level: junction.on.level, x: spot.x, y: spot.y }
    if @saved.change(it => it.add(entry)) { news.push(motif) }
  }

  grandest = seen[seen.size - 1]
  focus_on(:sighting(junction.patch(grandest), grandest, news))
}

// A hint's ring is this many pixels in radius, and a tap anywhere in it counts, from any height.
pub const ring_radius = 22.0

fn junction_at(pixel: Spot) -> Junction {
  if @focus is :hint(junction, _) and pixel_of(junction).distance_to(pixel) <= ring_radius {
    return junction
  }

  Junction.nearest(viewpoint.lens.on, viewpoint.lens.spot_at(pixel))
}

pub fn pixel_of(junction: Junction) -> Spot {
  viewpoint.camera.lens(junction.on.level).pixel_of(junction.spot())
}

// Goes back to where a motif was found. If it hasn't been, this goes to one that she can collect.
pub fn seek(motif: Motif) {
  if @saved.value.entry_for(motif) is some(entry) {
    junction = Junction.nearest(levels[entry.level], Spot { x: entry.x, y: entry.y })
    focus_on(:sighting(junction.patch(motif), motif, []))
    viewpoint.fly_over(junction.on, junction.spot())
  } else {
    junction = motifs.find_nearest(motif, viewpoint.lens.on, viewpoint.lens.center)
    focus_on(:hint(junction, motif))
    viewpoint.fly_over(junction.on, junction.spot())
  }
}
