// The layout and the panel in a window that's small, or zoomed. Signs are in signs.tests.
import test_tabs { BoundingBox, BrowserTab, css, wait }
import ./helpers/acting { activity_tab, click_at, plaza, press, row, tap }
import ./helpers/halves {
  circle_in, compare_at, corner_of, drag_in, expect_halves_mark, expect_in_step,
  expect_whole_circles, pixel_of,
}
import ./helpers/opening { open_album, open_plaza, open_split, picked_center }
import ./helpers/panel { add_to_patch, bottom_of, reach_name, scroll_to, shows, shows_message }
import ./rules/address { read_address }
import ./rules/motifs { corners, rosettes }
import ./rules/pavement { ground }
import ./rules/spot { Spot }

with test_tabs

test "the panel is beside the picture in a wide window of 560 pixels or more, and takes at most half" {
  set_time_limit(120s)
  tab = open_plaza()
  for (width, height, is_beside) in [
    (667, 375, true),
    (560, 559, true),
    (560, 240, true),
    (720, 400, true),
    (721, 400, true),
    (1168, 600, true),
    (559, 375, false),
    (600, 600, false),
    (390, 844, false),
  ] {
    tab.resize(width, height)
    wait(100ms)
    [panel, picture, controls] = [css(".guide"), plaza, css(".zoom-controls")].map(
      it => tab.bounding_box(it)
    ) else panic("there are three parts")
    if is_beside {
      expect panel.x + panel.width <= picture.x and picture.height == F64(height)
      expect picture.width >= F64(width) / 2.0
    } else {
      expect picture.width == F64(width) and picture.y + picture.height <= panel.y
    }

    expect picture.x <= controls.x and controls.x + controls.width <= picture.x + picture.width
    expect not tab.overflows_horizontally(css(".zoom-controls"))
  }
}

test "the page fits a phone, and a trip's verdict comes into view" {
  set_time_limit(120s)
  tab = open_plaza()
  tab.resize(360, 700)
  tab.click("Pick one for me")
  wait(100ms)
  tab.click(row(6))
  wait(3s)
  expect tab.bounding_box(css("#verdict")).overlaps(tab.bounding_box(css(".leaf")))
  for number in 1..=3 {
    tab.click(activity_tab(number))
    for part in ["html", ".leaf", ".zoom-controls"] {
      expect not tab.overflows_horizontally(css(part))
    }
  }
}

test "on a phone that's held sideways, every tab's panel fits" {
  set_time_limit(120s)
  tab = open_plaza()
  tab.resize(667, 375)
  tab.click("Pick one for me")
  wait(100ms)
  tab.click(row(6))
  wait(3s)
  expect tab.bounding_box(plaza).width >= 334.0
  for number in 1..=3 {
    tab.click(activity_tab(number))
    for part in ["html", ".leaf", "[role=tablist]"] {
      expect not tab.overflows_horizontally(css(part))
    }
  }
}

test "on a phone the halves follow the picture's shape, and every button can be reached" {
  set_time_limit(120s)
  tab = open_split(2)
  for (width, height, corner) in [(390, 844, Spot { y: 236.3 }), (667, 375, Spot { x: 193.5 })] {
    tab.resize(width, height)
    press(tab, "Whole circle")
    expect corner_of(tab, :twin).distance_to(corner) < 0.1 and corner_of(tab, :original) == Spot {}
    expect_whole_circles(tab)
    drag_in(tab, :twin, Spot {}, Spot { x: 30.0, y: -20.0 })
    expect expect_in_step(tab).distance_to(Spot { x: 30.0, y: -20.0 }) < 0.1

    // A pointer can only be put on what's in the window and isn't covered.
    for number in 1..=6 { tab.hover(row(number)) }
    for control in [
      "First difference", "One picture", "Whole circle", "Back", "Twins", "Addresses",
    ] {
      tab.hover(control)
    }

    expect not tab.overflows_horizontally(css(".leaf"))
    tab.hover(row(6))
    tap(tab, pixel_of(tab, :twin, Spot {}))
    expect shows(tab, tab.bounding_box(css("#pair")))
  }
}

test "on a phone, a tap brings the pair's words and the button into view" {
  set_time_limit(120s)
  tab = open_split(2)
  (width, height) = each((390, 844), (667, 375))
  tab.resize(width, height)
  for control in ["One picture", "Side by side"] { press(tab, control) }
  if each(false, true) { tab.hover(row(6)) }
  scale = circle_in(tab, :original, ".likeness").1 / 12.2
  point = (ground.center(read_address("B1 C0").stone) - picked_center()) * scale
  expect compare_at(tab, point.x, point.y).starts_with("Same: thick B1 C0 at your patch")
  expect shows(tab, tab.bounding_box(css("#pair"))) and shows(tab, tab.bounding_box(add_to_patch))
  expect not tab.overflows_horizontally(css(".leaf"))
  press(tab, add_to_patch)
  expect_halves_mark(tab, 27)
}

test "in a zoomed window, each card's name can be scrolled to, and the Star's hint can be read" {
  set_time_limit(120s)
  (width, height) = each((546, 260), (480, 240))
  tab = open_album(width: width, height: height)
  for motif in corners + rosettes { _ = reach_name(tab, "Find a {motif.title()}") }
  click_at(tab, :mouse, reach_name(tab, "Find a Star"))
  expect tab.count(css(".ring")) == 1
  expect shows_message(tab, "There’s a Star at the ring. Tap it to collect it.")
}

// Each end of the message comes into view by the wheel. If it fits, all of it shows without that.
fn expect_readable(tab: BrowserTab, is_new: Bool = true) {
  message = tab.bounding_box(css("#sighting"))
  if is_new and message.height <= tab.bounding_box(css(".leaf")).height {
    expect shows(tab, message)
  }

  for share in [0.0, 1.0] {
    for has_scrolled in [false, true] {
      box = tab.bounding_box(css("#sighting"))
      line = BoundingBox { ..box, y: box.y + share * (box.height - 20.0), height: 20.0 }
      if has_scrolled { expect shows(tab, line) } else { scroll_to(tab, bottom_of(line)) }
    }
  }
}

// The panel is under the picture in the first five, and beside it in the rest.
const windows = [
  (320, 256), (480, 240), (550, 320), (320, 480), (390, 844), (568, 240), (740, 260), (740, 330),
]

test "in any window, every card of the album can be pressed, and every message can be read" {
  set_time_limit(120s)
  (width, height) = each(windows)
  tab = open_album(width: width, height: height)
  expect_readable(tab, is_new: false)
  for motif in corners + rosettes {
    click_at(tab, :mouse, reach_name(tab, "Find a {motif.title()}"), pause: 600ms)
    expect tab.has_text(css("#sighting"), "There’s a {motif.title()} at the ring.")
    expect_readable(tab)
  }

  // This is the longest message, and it comes while the panel is scrolled away from it.
  _ = reach_name(tab, "Find a Sun")
  tab.press_in(plaza, "enter")
  expect tab.has_text(css("#sighting"), "New: Star and Sun!")
  expect_readable(tab)
  for card in ["Find a Box", "Revisit your Sun"] { _ = reach_name(tab, card) }
}

test "where there's room, a card stays put when it's pressed, under the message" {
  set_time_limit(120s)
  (width, height) = each((1168, 480), (390, 844), (667, 375), (320, 568))
  tab = open_album(width: width, height: height)
  point = reach_name(tab, "Find a Sun")
  before = tab.bounding_box("Find a Sun")
  click_at(tab, :mouse, point)
  expect tab.bounding_box("Find a Sun") == before
  expect shows_message(tab, "There’s a Sun at the ring. Tap it to collect it.")
}
