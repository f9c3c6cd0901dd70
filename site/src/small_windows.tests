// The panel in a window that's small, or zoomed.
import test_tabs { BoundingBox, BrowserTab, css, wait }
import ./helpers/acting { click_at, plaza }
import ./helpers/drawing { center_of_box }
import ./helpers/opening { open_album }
import ./rules/motifs { corners, rosettes }
import ./rules/spot { Spot }

with test_tabs

fn bottom_of(box: BoundingBox) -> F64 { box.y + box.height }

// Whether a box is all in the part of the panel that shows, to within a pixel.
fn shows(tab: BrowserTab, box: BoundingBox) -> Bool {
  (leaf, window) = (tab.bounding_box(css(".leaf")), tab.bounding_box(css(".app")))
  leaf.y - 1.0 < box.y and bottom_of(box) < min(bottom_of(leaf), bottom_of(window)) + 1.0
}

// Turns the wheel until what's at this height in the window is at the panel's foot, if it can be.
fn scroll_to(tab: BrowserTab, y: F64) {
  tab.scroll_by(css(".leaf"), 0.0, y - bottom_of(tab.bounding_box(css(".leaf"))))
  wait(100ms)
}

// Scrolls to a card's name, which is at its foot, and gives the middle of that.
fn reach_name(tab: BrowserTab, card: Str) -> Spot {
  scroll_to(tab, bottom_of(tab.bounding_box(card)))
  box = tab.bounding_box(card)
  name = BoundingBox { ..box, y: bottom_of(box) - 26.0, height: 22.0 }
  expect shows(tab, name) and not name.overlaps(tab.bounding_box(css("#sighting")))
  center_of_box(name)
}

fn shows_message(tab: BrowserTab, words: Str) -> Bool {
  tab.texts(css("#sighting")) == [words] and shows(tab, tab.bounding_box(css("#sighting")))
}

test "in a zoomed window, each card's name can be scrolled to, and the Star's hint can be read" {
  set_time_limit(120s)
  (width, height) = each((546, 260), (480, 240))
  tab = open_album(width: width, height: height)
  for motif in corners + rosettes { _ = reach_name(tab, "Find a {motif.title()}") }
  click_at(tab, :mouse, reach_name(tab, "Find a Star"))
  expect tab.count(css(".ring")) == 1
  expect shows_message(tab, "There’s a Star at the ring. Tap it to collect it.")
}

// Each end of the message comes into view by the wheel. If it fits, all of it shows without that.
fn expect_readable(tab: BrowserTab, is_new: Bool = true) {
  message = tab.bounding_box(css("#sighting"))
  if is_new and message.height <= tab.bounding_box(css(".leaf")).height {
    expect shows(tab, message)
  }

  for share in [0.0, 1.0] {
    for has_scrolled in [false, true] {
      box = tab.bounding_box(css("#sighting"))
      line = BoundingBox { ..box, y: box.y + share * (box.height - 20.0), height: 20.0 }
      if has_scrolled { expect shows(tab, line) } else { scroll_to(tab, bottom_of(line)) }
    }
  }
}

// The panel is under the picture in the first five, and beside it in the rest.
const windows = [
  (320, 256), (480, 240), (550, 320), (320, 480), (390, 844), (568, 240), (740, 260), (740, 330),
]

test "in any window, every card can be pressed, and every message can be read" {
  set_time_limit(120s)
  (width, height) = each(windows)
  tab = open_album(width: width, height: height)
  expect_readable(tab, is_new: false)
  for motif in corners + rosettes {
    click_at(tab, :mouse, reach_name(tab, "Find a {motif.title()}"), pause: 600ms)
    expect tab.has_text(css("#sighting"), "There’s a {motif.title()} at the ring.")
    expect_readable(tab)
  }

  // This is the longest message, and it comes while the panel is scrolled away from it.
  _ = reach_name(tab, "Find a Sun")
  tab.press_in(plaza, "enter")
  expect tab.has_text(css("#sighting"), "New: Star and Sun!")
  expect_readable(tab)
  for card in ["Find a Box", "Revisit your Sun"] { _ = reach_name(tab, card) }
}

test "a double click on a card asks for that card's hint, whatever comes under the pointer" {
  set_time_limit(120s)
  (width, height) = each((550, 440), (740, 330), (390, 844))
  tab = open_album(width: width, height: height)
  for name in ["Crown", "Rose", "Sun"] {
    point = reach_name(tab, "Find a {name}")
    for pause in [400ms, 1s] { click_at(tab, :mouse, point, pause) }
    expect shows_message(tab, "There’s a {name} at the ring. Tap it to collect it.")
  }
}

test "where there's room, a card stays put when it's pressed, under the message" {
  set_time_limit(120s)
  (width, height) = each((1168, 480), (390, 844), (667, 375), (320, 568))
  tab = open_album(width: width, height: height)
  point = reach_name(tab, "Find a Sun")
  before = tab.bounding_box("Find a Sun")
  click_at(tab, :mouse, point)
  expect tab.bounding_box("Find a Sun") == before
  expect shows_message(tab, "There’s a Sun at the ring. Tap it to collect it.")
}
