// One tap or click acts once, and only on what was there when it began. A point is in pixels from
// the window's top left.
import test_tabs { BoundingBox, BrowserTab, css, open_blank_tab, wait }
import ./halves { press }
import ./reading { marked }
import ./rules/plain { middle_of }
import ./rules/spot { Spot }

with test_tabs

const bring_back = "Bring it back"

type Pointer = mouse | finger

fn open_window(width: Int, height: Int, pointer: Pointer) -> BrowserTab {
  tab = open_blank_tab()
  tab.resize(width, height)
  if pointer == :finger { tab.add_touch_screen() }
  tab.visit("/")
  tab.set_frame_rate(10)
  wait(100ms)
  tab
}

fn put_down(tab: BrowserTab, pointer: Pointer, point: Spot) {
  if pointer == :finger {
    tab.finger_down(css(".app"), point.x, point.y)
  } else {
    tab.point_at(css(".app"), point.x, point.y)
    tab.pointer_down()
  }
}

fn lift(tab: BrowserTab, pointer: Pointer) {
  if pointer == :finger { tab.finger_up() } else { tab.pointer_up() }
}

fn tap(tab: BrowserTab, pointer: Pointer, point: Spot, pause: Duration = 1s) {
  put_down(tab, pointer, point)
  lift(tab, pointer)
  wait(pause)
}

fn center_of(box: BoundingBox) -> Spot {
  Spot { x: box.x + box.width / 2.0, y: box.y + box.height / 2.0 }
}

fn point_of(tab: BrowserTab, target: Str) -> Spot { center_of(tab.bounding_box(target)) }

// The next tap on the pavement will replace this patch.
fn rise_over_patch(tab: BrowserTab) {
  for control in ["Pick one for me", "Rise"] { press(tab, control) }
}

fn placement(tab: BrowserTab) -> Text {
  reading.attribute(tab, ".paving:first-of-type .block:first-of-type", "transform")
}

test "a tap where the notice's buttons are about to appear leaves the old patch on offer" {
  set_time_limit(120s)
  tab = open_window(390, 844, :finger)
  rise_over_patch(tab)
  tap(tab, :finger, Spot { x: each(352.0, 272.0, 150.0), y: 56.0 })
  expect tab.is_visible("Your patch of 1 tile") and tab.is_visible(bring_back)
  tap(tab, :finger, point_of(tab, bring_back))
  expect tab.is_visible("Your patch of 26 stones")
}

test "a tap near the side of the picture moves nothing, and a later one on the sign does" {
  set_time_limit(120s)
  tab = open_window(390, 844, :finger)
  before = placement(tab)
  tap(tab, :finger, Spot { x: each(28.0, 362.0), y: 236.0 }, pause: 3s)
  expect tab.is_visible("Your patch of 1 stone") and placement(tab) == before
  tap(tab, :finger, point_of(tab, "Go to your patch"), pause: 3s)
  expect middle_of(marked(tab, ".original")[0]).distance_to(point_of(tab, reading.plaza)) < 0.5
}
