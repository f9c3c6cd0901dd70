// The things that float over the picture. Each box is in the pixels of one half of it, and a
// picture that isn't split counts as the patch's half.
import page { Rect }
import ../rules/outlook { Side }
import ../rules/signposts
import ./trip
import ./viewpoint

// These are in the window's pixels.
var picture: Rect? = none
var zoom_controls: Rect? = none
var notices: Rect? = none
var original_label: Rect? = none
var twin_label: Rect? = none

task watch_picture { await page.watch_rect("#plaza", box => @picture = box) }

task watch_zoom_controls {
  await page.watch_rect(".zoom-controls", box => @zoom_controls = box)
}

task watch_notices { await page.watch_rect(".toasts", box => @notices = box) }

task watch_original_label {
  await page.watch_rect("#label-original", box => @original_label = box)
}

task watch_twin_label {
  await page.watch_rect("#label-twin", box => @twin_label = box)
}

fn in_half(boxes: [Rect?], side: Side) -> List<Rect> {
  (frame, corner) = (@picture else return [], viewpoint.outlook.half(side).corner)
  boxes
    .filter_map(box => box)
    .filter(box => box.height > 0.0)
    .map(box => Rect { ..box, x: box.x - frame.x - corner.x, y: box.y - frame.y - corner.y })
}

pub fn over(side: Side) -> List<Rect> {
  in_half([@zoom_controls, @notices, @original_label, @twin_label], side)
}

// The halves show the same thing, so it has to be clear of the controls as they lie in each.
pub fn controls() -> List<Rect> { Side.all.flat_map(side => in_half([@zoom_controls], side)) }

// A half can't spare the strip that signs usually leave for the controls, which may not be in it.
pub live bottom = if trip.is_split { signposts.margin } else { signposts.usual_bottom }
