// The panel in a window that's small, or zoomed.
import test_tabs { BoundingBox, BrowserTab, css }
import ./helpers/acting { click_at, plaza }
import ./helpers/opening { open_album }
import ./helpers/panel { bottom_of, reach_name, scroll_to, shows, shows_message }
import ./rules/motifs { corners, rosettes }

with test_tabs

test "in a zoomed window, each card's name can be scrolled to, and the Star's hint can be read" {
  set_time_limit(120s)
  (width, height) = each((546, 260), (480, 240))
  tab = open_album(width: width, height: height)
  for motif in corners + rosettes { _ = reach_name(tab, "Find a {motif.title()}") }
  click_at(tab, :mouse, reach_name(tab, "Find a Star"))
  expect tab.count(css(".ring")) == 1
  expect shows_message(tab, "There’s a Star at the ring. Tap it to collect it.")
}

// Each end of the message comes into view by the wheel. If it fits, all of it shows without that.
fn expect_readable(tab: BrowserTab, is_new: Bool = true) {
  message = tab.bounding_box(css("#sighting"))
  if is_new and message.height <= tab.bounding_box(css(".leaf")).height {
    expect shows(tab, message)
  }

  for share in [0.0, 1.0] {
    for has_scrolled in [false, true] {
      box = tab.bounding_box(css("#sighting"))
      line = BoundingBox { ..box, y: box.y + share * (box.height - 20.0), height: 20.0 }
      if has_scrolled { expect shows(tab, line) } else { scroll_to(tab, bottom_of(line)) }
    }
  }
}

// The panel is under the picture in the first five, and beside it in the rest.
const windows = [
  (320, 256), (480, 240), (550, 320), (320, 480), (390, 844), (568, 240), (740, 260), (740, 330),
]

test "in any window, every card can be pressed, and every message can be read" {
  set_time_limit(120s)
  (width, height) = each(windows)
  tab = open_album(width: width, height: height)
  expect_readable(tab, is_new: false)
  for motif in corners + rosettes {
    click_at(tab, :mouse, reach_name(tab, "Find a {motif.title()}"), pause: 600ms)
    expect tab.has_text(css("#sighting"), "There’s a {motif.title()} at the ring.")
    expect_readable(tab)
  }

  // This is the longest message, and it comes while the panel is scrolled away from it.
  _ = reach_name(tab, "Find a Sun")
  tab.press_in(plaza, "enter")
  expect tab.has_text(css("#sighting"), "New: Star and Sun!")
  expect_readable(tab)
  for card in ["Find a Box", "Revisit your Sun"] { _ = reach_name(tab, card) }
}

test "where there's room, a card stays put when it's pressed, under the message" {
  set_time_limit(120s)
  (width, height) = each((1168, 480), (390, 844), (667, 375), (320, 568))
  tab = open_album(width: width, height: height)
  point = reach_name(tab, "Find a Sun")
  before = tab.bounding_box("Find a Sun")
  click_at(tab, :mouse, point)
  expect tab.bounding_box("Find a Sun") == before
  expect shows_message(tab, "There’s a Sun at the ring. Tap it to collect it.")
}
