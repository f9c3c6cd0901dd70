import test_tabs { BoundingBox, BrowserTab, css, wait }
import ./reading { open_plaza }
import ./rules/spot { Spot }

with test_tabs

fn open_with_patch(width: Int, height: Int) -> BrowserTab {
  tab = open_plaza()
  tab.set_reduced_motion(true)
  tab.resize(width, height)
  wait(100ms)
  tab.click("Pick one for me")
  wait(100ms)
  tab
}

fn expect_apart(tab: BrowserTab) {
  boxes = tab.bounding_boxes(css(".sign, .lift"))
  for index, box in boxes { expect not boxes[..index].any(other => other.overlaps(box)) }
}

test "from high up, the patch's sign is kept, and every row still leads to its twin" {
  set_time_limit(120s)
  tab = open_with_patch(1168, 600)
  tab.type("Height", "3")
  expect tab.count(css(".sign")) == 7
  for number in 1..=6 {
    tab.type("Height", "6")
    expect tab.is_visible("Go to your patch")
    expect_apart(tab)
    tab.click(css(".twins li:nth-child({number}) button"))
    expect tab.is_visible("At twin {number}")
    tab.click("Back")
    wait(1s)
  }
}

test "on a phone that's held sideways, all six signs are clear of each other and the controls" {
  set_time_limit(120s)
  tab = open_with_patch(1168, 600)
  tab.resize(667, 375)
  wait(100ms)
  expect tab.texts(css(".sign")) == ["1", "2", "3", "4", "5", "6"]
  expect_apart(tab)
}

// A sign's disc, and then the tip of its arrow if it has one.
fn parts_of(tab: BrowserTab, number: Int) -> List<BoundingBox> {
  sign = ".sign:nth-of-type({number})"
  disc = tab.bounding_box(css(sign))
  if tab.count(css("{sign} .pointer")) == 0 { return [disc] }
  bearing = reading.numbers_in(reading.attribute(tab, "{sign} .pointer", "style"))[0]
  tip = Spot { x: disc.x + 16.0, y: disc.y + 16.0 } + Spot.toward(bearing) * 30.0
  [disc, BoundingBox { x: tip.x - 0.5, y: tip.y - 0.5, width: 1.0, height: 1.0 }]
}

fn expect_all_whole(tab: BrowserTab) {
  picture = tab.bounding_box(reading.plaza)
  var taken = tab.bounding_boxes(css(".lift, .toasts")).filter(box => box.height > 0.0)
  expect tab.count(css(".sign")) > 0
  for number in 1..=tab.count(css(".sign")) {
    parts = parts_of(tab, number)
    for part in parts {
      expect picture.x <= part.x and part.x + part.width <= picture.x + picture.width
      expect picture.y <= part.y and part.y + part.height <= picture.y + picture.height
      expect not taken.any(other => other.overlaps(part))
    }

    taken.append(parts)
  }
}

test "in any window and from any height, every sign is whole, and nothing covers it" {
  set_time_limit(120s)
  (width, height) = each((1168, 600), (740, 360), (667, 375), (568, 240), (360, 700))
  tab = open_with_patch(width, height)
  for is_on_trip in [false, true] {
    if is_on_trip { tab.click(css(".twins li:nth-child(6) button")) }
    for step in ["-2", "0", "1.5", "4", "5", "6", "9", "24"] {
      tab.type("Height", step)
      wait(100ms)
      expect_all_whole(tab)
    }
  }
}

test "signs keep clear of a notice" {
  set_time_limit(120s)
  (width, height) = each((1168, 600), (667, 375), (360, 700))
  tab = open_with_patch(width, height)
  tab.type("Height", "1")
  tab.press_in(reading.plaza, "enter")
  picture = tab.bounding_box(reading.plaza)

  // Each drag takes the patch and its twins farther toward the notice, and then beyond it.
  for _ in 0..6 {
    reading.drag(tab, [(2.0, picture.height - 2.0), (picture.width * 0.2, picture.height * 0.8)])
    expect tab.is_visible("Bring it back")
    expect_all_whole(tab)
  }
}
