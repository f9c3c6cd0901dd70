// A browser sends a finger's click to whatever is under it after it lifts. That may be a sign or a
// notice that the same tap brought up. This drops any click on a control that wasn't aimed at.
import browser

const controls = "#plaza, button, a, input"

// What the latest press may have meant, until its click comes.
var meant: List<Element>? = none

fn control_of(event: Event) -> Element? { event.target?.as<Element>()?.closest(controls) }

// A browser lets a finger miss by a little, so a press on no control may mean any that's there.
fn hear_press(event: Event) {
  @meant = if control_of(event) is some(control) {
    [control]
  } else {
    document.query_selector_all(controls)
  }
}

// A key's click has no count, and no press.
fn is_stray(event: MouseEvent) -> Bool {
  event.detail > 0
    and @meant is some(candidates)
    and control_of(event) is some(control)
    and not candidates.any(it => it.is_same_node(control))
}

fn hear_click(event: MouseEvent) {
  if is_stray(event) {
    event.stop_propagation()
    event.prevent_default()
  }

  @meant = none
}

task intercept {
  document.on_pointerdown(event => hear_press(event), capture: true)
  document.on_click(event => hear_click(event), capture: true)

  // The control would otherwise take the focus.
  document.on_mousedown(event => if is_stray(event) { event.prevent_default() })
  await until false
}
