// A click that starts or ends a trip, closes a notice or scrolls the album moves things about, so
// the second half of a double click would land on something else. This drops it, wherever on the
// page that is. Stet drops some by itself, but not one on the plaza, on the same sign, or that the
// browser counts as a single click.
import browser
import ../rules/spot { Spot }

// In milliseconds, from the first click to the second press.
const longest_pause = 500.0

// The second press may be this many pixels from the first.
const mouse_slack = 6.0
const finger_slack = 24.0

data Click { pixel: Spot, time: F64, is_on_pavement: Bool = false }

var first_half: Click? = none

// Whether the latest press is a second half. It may still become a drag.
var is_second_half = false

// Quick taps on the pavement all count.
pub live drops_tap = @is_second_half and @first_half?.is_on_pavement != true

fn click_of(event: PointerEvent) -> Click {
  Click { pixel: Spot { x: event.client_x, y: event.client_y }, time: event.time_stamp }
}

// Call this from the first click's handler. A key's click has no count, and no second half.
pub fn drop_second_half(event: PointerEvent) {
  if event.click_count > 0 { @first_half = click_of(event) }
}

// A notice's list doesn't hear the click that closes it, but does hear the pointer lift.
pub fn drop_second_half_after_lift(event: PointerEvent) {
  if not @is_second_half { @first_half = click_of(event) }
}

// Call this at a tap on the pavement, which may bring a sign or a notice up under the pointer.
pub fn keep_second_half_on_pavement(event: PointerEvent) {
  @first_half = Click { ..click_of(event), is_on_pavement: true }
}

// After Escape, the next click on Side by side is a new one. So is one on Add after another pair.
pub fn forget_first_half() { @first_half = none }

// Call this at every press on the page.
pub fn hear_press(event: PointerEvent) {
  press = click_of(event)
  slack = if event.touch or event.pen { finger_slack } else { mouse_slack }
  @is_second_half = @first_half is some(first)
    and press.time - first.time <= longest_pause
    and press.pixel.distance_to(first.pixel) <= slack
}

// Only a listener that captures can keep a click from the handler that it's meant for.
task intercept {
  document.on_click(
    event => if @is_second_half and event.detail > 0 { event.stop_propagation() },
    capture: true,
  )

  // The press would otherwise move the focus, and select a word.
  document.on_mousedown(event => if @is_second_half { event.prevent_default() })
  await until false
}
