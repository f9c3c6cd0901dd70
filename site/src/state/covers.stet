// The things that float over the picture, as boxes in its own pixels.
import page { Rect }

var picture: Rect? = none
var lift: Rect? = none
var notices: Rect? = none

task watch_picture { await page.watch_rect("#plaza", box => @picture = box) }
task watch_lift { await page.watch_rect(".lift", box => @lift = box) }
task watch_notices { await page.watch_rect(".toasts", box => @notices = box) }

fn in_picture(boxes: [Rect?]) -> List<Rect> {
  frame = @picture else return []
  boxes
    .filter_map(box => box)
    .filter(box => box.height > 0.0)
    .map(box => Rect { ..box, x: box.x - frame.x, y: box.y - frame.y })
}

pub live controls = in_picture([@lift])
pub live all = in_picture([@lift, @notices])
