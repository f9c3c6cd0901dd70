// The things that float over the picture, as boxes in its own pixels.
import page { Rect }
import ../rules/outlook { Side }
import ../rules/spot { Spot }
import ./viewpoint

var picture: Rect? = none
var lift: Rect? = none
var notices: Rect? = none

task watch_picture { await page.watch_rect("#plaza", box => @picture = box) }
task watch_lift { await page.watch_rect(".lift", box => @lift = box) }
task watch_notices { await page.watch_rect(".toasts", box => @notices = box) }

fn in_picture(boxes: [Rect?]) -> List<Rect> {
  frame = @picture else return []
  boxes
    .filter_map(box => box)
    .filter(box => box.height > 0.0)
    .map(box => Rect { ..box, x: box.x - frame.x, y: box.y - frame.y })
}

// These are in the pixels of a half whose top left is at `corner`.
fn in_half(boxes: [Rect], corner: Spot) -> List<Rect> {
  boxes.map(box => Rect { ..box, x: box.x - corner.x, y: box.y - corner.y })
}

// The halves show the same thing, so it has to be clear of the controls as they lie in each.
pub fn controls() -> List<Rect> {
  Side.all.flat_map(side => in_half(in_picture([@lift]), viewpoint.outlook.half(side).corner))
}

pub live all = in_picture([@lift, @notices])
