// Helpers for taps that replace the patch, and so bring up a notice and new signs.
import test_tabs { BoundingBox, BrowserTab, css, wait }
import ../rules/spot { Spot }
import ./acting { plaza, press }
import ./drawing { center_of_box }
import ./panel { bring_back }

// The next tap on the pavement will replace this patch.
pub fn rise_over_patch(tab: BrowserTab) {
  for control in ["Pick one for me", "Rise"] { press(tab, control) }
}

// A finger that lands this near a control is taken to mean it.
fn is_near(box: BoundingBox, point: Spot) -> Bool {
  box.overlaps(BoundingBox { x: point.x - 16.0, y: point.y - 16.0, width: 32.0, height: 32.0 })
}

// The points of bare pavement where signs and notices come: all round the picture, and on each
// button of a notice.
pub fn risky_points(tab: BrowserTab) -> List<Spot> {
  tab.press_in(plaza, "enter")
  wait(1s)
  var points = tab.bounding_boxes(css(".toasts button")).map(center_of_box)
  tab.press_in(bring_back, "enter")
  wait(1s)
  (picture, covers) = (tab.bounding_box(plaza), tab.bounding_boxes(css(".sign, .zoom-controls")))
  for across in 0..=2 {
    for down in 0..=3 {
      points.push(Spot {
        x: picture.x + 28.0 + (picture.width - 56.0) * F64(across) / 2.0,
        y: picture.y + 28.0 + (picture.height - 56.0) * F64(down) / 3.0,
      })
    }
  }

  points.filter(point => not covers.any(box => is_near(box, point)))
}
