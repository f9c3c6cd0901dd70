// Helpers that act on the page as a visitor would.
import test_tabs { BrowserTab, css, wait }
import ../rules/spot { Spot }

pub const plaza = "The plaza"

pub fn row(number: Int) -> Text { css(".twins li:nth-child({number}) button") }

// The pause keeps this from being half of a double click.
pub fn press(tab: BrowserTab, control: Str) {
  tab.click(control)
  wait(2s)
}

pub fn tap(tab: BrowserTab, pixel: Spot) {
  tab.point_at(plaza, pixel.x, pixel.y)
  tab.pointer_down()
  tab.pointer_up()
  wait(100ms)
}

pub fn drag(tab: BrowserTab, route: [(F64, F64)]) {
  for index, (x, y) in route {
    tab.point_at(plaza, x, y)
    if index == 0 { tab.pointer_down() }
  }

  // A pause before letting go keeps the drag from being a flick.
  wait(300ms)
  tab.pointer_up()
  wait(100ms)
}

// Lets go while the pavement is moving west, so that it slides on for a second or so.
pub fn flick(tab: BrowserTab) {
  tab.finger_down(plaza, 200.0, 300.0)
  for step in 1..=5 {
    wait(16ms)
    tab.finger_move(plaza, 200.0 - F64(step) * 15.0, 300.0)
  }

  tab.finger_up()
}
