// Helpers that act on the page as a visitor would.
import test_tabs { BrowserTab, css, wait }
import ../rules/spot { Spot }

pub const plaza = "The plaza"

// A route to drag along, which goes round 11 stones on a fresh page.
pub const triangle = [(320.0, 240.0), (500.0, 260.0), (380.0, 380.0)]

pub fn row(number: Int) -> Text { css(".twins li:nth-child({number}) button") }

// The album's tab has its tally in its name, so these go by their places.
pub fn activity_tab(number: Int) -> Text { css("[role=tab]:nth-child({number})") }

pub fn album_tab() -> Text { activity_tab(2) }

// The pause outlasts any flight, and keeps this from being half of a double click.
pub fn press(tab: BrowserTab, control: Str) {
  tab.click(control)
  wait(3s)
}

pub type Pointer = mouse | finger

// The point is in pixels from the window's top left, and this presses whatever is on top there.
pub fn put_down(tab: BrowserTab, pointer: Pointer, point: Spot) {
  if pointer == :finger {
    tab.finger_down(css(".app"), point.x, point.y)
  } else {
    tab.point_at(css(".app"), point.x, point.y)
    tab.pointer_down()
  }
}

pub fn let_go(tab: BrowserTab, pointer: Pointer) {
  if pointer == :finger { tab.finger_up() } else { tab.pointer_up() }
}

pub fn click_at(tab: BrowserTab, pointer: Pointer, point: Spot, pause: Duration = 1s) {
  put_down(tab, pointer, point)
  let_go(tab, pointer)
  wait(pause)
}

// The mouse stays where it is, whatever has come under it.
pub fn click_in_place(tab: BrowserTab) {
  tab.pointer_down()
  tab.pointer_up()
}

// The pixel is the picture's, and this fails if anything covers the pavement there.
pub fn tap(tab: BrowserTab, pixel: Spot, pause: Duration = 100ms) {
  tab.point_at(plaza, pixel.x, pixel.y)
  click_in_place(tab)
  wait(pause)
}

// Drags the mouse through these pixels of the picture, and doesn't let go.
pub fn hold_along(tab: BrowserTab, route: [(F64, F64)]) {
  for index, (x, y) in route {
    tab.point_at(plaza, x, y)
    if index == 0 { tab.pointer_down() }
  }
}

pub fn drag(tab: BrowserTab, route: [(F64, F64)]) {
  hold_along(tab, route)

  // A pause before letting go keeps the drag from being a flick.
  wait(300ms)
  tab.pointer_up()
  wait(100ms)
}

// Lets go while the pavement is moving west, so that it slides on for a second or so.
pub fn flick(tab: BrowserTab) {
  tab.finger_down(plaza, 200.0, 300.0)
  for step in 1..=5 {
    wait(16ms)
    tab.finger_move(plaza, 200.0 - F64(step) * 15.0, 300.0)
  }

  tab.finger_up()
}
