// Decides whether a press counts. Three kinds don't:
//
// - A stray click. A browser sends a finger's click to whatever is under it after it lifts, which
//   may be a sign or a notice that the same tap brought up.
// - The second half of a double click, if the first half may have moved things about. Stet drops
//   some by itself, but not one on the plaza, on the same sign, or that the browser counts as a
//   single click.
// - A tap on moving pavement, which nobody can aim.
//
// To add a button, use `OnceButton` if its click moves things about, or puts something else under
// the pointer. Otherwise a plain <button> needs nothing, and quick clicks on it add up.
import browser
import widgets/toasts
import ../rules/spot { Spot }
import ../state/activity
import ../state/trip
import ../state/viewpoint

const controls = "#plaza, button, a, input"

// In milliseconds, from the first click to the second press.
const longest_pause = 500.0

// The second press may be this many pixels from the first.
const mouse_slack = 6.0
const finger_slack = 24.0

// The controls that the latest press may have meant, until its click comes.
var meant: List<Element>? = none

data Click { pixel: Spot, time: F64, is_on_pavement: Bool = false }

var first_half: Click? = none

// Whether the latest press is a second half. It may still become a drag.
var is_second_half = false

// Whether the pavement was moving when it was last pressed.
var was_moving = false

// The page's outermost element, which keeps a click that doesn't count from all that's in it.
pub view PressFilter(children: view(), ...main) {
  // Only a listener that captures comes before the controls' own handlers.
  task intercept {
    document.on_pointerdown(event => note_aim(event), capture: true)
    document.on_click(event => filter_click(event), capture: true)

    // The press would otherwise move the focus, and select a word.
    document.on_mousedown(event => if is_stray(event) or @is_second_half {
      event.prevent_default()
    })

    await until false
  }

  // This is a handler since a listener's times aren't on a page test's clock.
  <main on.pointerdown={note_timing(event)} ...>children()</main>
}

fn control_of(event: Event) -> Element? { event.target?.as<Element>()?.closest(controls) }

fn note_aim(event: Event) {
  control = control_of(event)
  if control?.id == "plaza" { @was_moving = viewpoint.is_moving }

  // A browser lets a finger miss by a little, so a press on no control may mean any that's there.
  @meant = if control is some(it) { [it] } else { document.query_selector_all(controls) }
}

fn click_of(event: PointerEvent) -> Click {
  Click { pixel: Spot { x: event.client_x, y: event.client_y }, time: event.time_stamp }
}

fn note_timing(event: PointerEvent) {
  press = click_of(event)
  slack = if event.touch or event.pen { finger_slack } else { mouse_slack }
  @is_second_half = @first_half is some(first)
    and press.time - first.time <= longest_pause
    and press.pixel.distance_to(first.pixel) <= slack
}

// A key's click has no count, and no press.
fn is_by_pointer(event: MouseEvent) -> Bool { event.detail > 0 }

fn is_stray(event: MouseEvent) -> Bool {
  is_by_pointer(event)
    and @meant is some(candidates)
    and control_of(event) is some(control)
    and not candidates.any(it => it.is_same_node(control))
}

fn filter_click(event: MouseEvent) {
  if is_stray(event) { event.prevent_default() }
  if is_stray(event) or (@is_second_half and is_by_pointer(event)) { event.stop_propagation() }
  @meant = none
}

// A button on which a double click does what one click does. A key's click has no second half.
pub view OnceButton(children: view(), on.click, ...button) {
  <button
    on.click={
      if event.click_count > 0 { @first_half = click_of(event) }
      on.click()
    }
    ...
  >
    children()
  </button>
}

// The same goes for any part of a notice. The list doesn't hear the click that closes one, but does
// hear the pointer let go.
pub view Notices() {
  <toasts.ToastList on.pointerup={if not @is_second_half { @first_half = click_of(event) }}/>
}

// Quick taps on the pavement all count, but not on a sign or a notice that the first brought up.
pub fn tap_by_pointer(release: PointerEvent, pixel: Spot) {
  if @was_moving or (@is_second_half and @first_half?.is_on_pavement != true) { return }
  @first_half = Click { ..click_of(release), is_on_pavement: true }
  tap(pixel)
}

// Enter taps by this alone. On moving pavement it only stops a slide, and lets a flight go on.
pub fn tap(pixel: Spot) {
  if viewpoint.is_moving {
    viewpoint.stop_sliding()
    return
  }

  activity.tap(pixel)

  // A tap in a split marks another pair, so the next click on Add to my patch is a new one.
  if trip.is_split { @first_half = none }
}

// Escape leaves a split, so the next click on Side by side is a new one.
pub fn hear_escape() { @first_half = none }
