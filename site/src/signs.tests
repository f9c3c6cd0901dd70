// Where signs stand and where they lead, in one picture and in a split.
import test_tabs { BoundingBox, BrowserTab, css, wait }
import ./helpers/acting { drag, plaza, press, row }
import ./helpers/drawing {
  attribute, center_of_mark, is_in_picture, is_over, middle, number_in, numbers_in, point_of,
  purple, spot_in,
}
import ./helpers/halves { circle_in, drag_in, expect_in_step, size_of }
import ./helpers/opening { open_split, open_with_patch }
import ./helpers/panel { bring_back }
import ./rules/outlook { Side }
import ./rules/plain { middle_of }
import ./rules/spot { Spot }

with test_tabs

test "each sign is on the way to its twin" {
  set_time_limit(120s)
  tab = open_with_patch()
  picture = tab.bounding_box(plaza)
  for number in 1..=6 {
    sign = point_of(tab, "Go to twin {number}") - Spot { x: picture.x }
    expect is_in_picture(sign)
    expect (sign - middle).bearing()
      .is_near((center_of_mark(tab, ".twin-{number}") - middle).bearing(), 0.5)
  }
}

test "each sign is in the picture on a phone that's held sideways" {
  set_time_limit(120s)
  tab = open_with_patch()
  tab.resize(667, 375)
  wait(100ms)
  picture = tab.bounding_box(plaza)
  for number in 1..=6 {
    box = tab.bounding_box("Go to twin {number}")
    expect picture.y <= box.y and box.y + box.height <= picture.y + picture.height
  }
}

test "a visitor who wanders off is shown the way back" {
  set_time_limit(120s)
  tab = open_with_patch()
  expect not tab.is_visible("Go to your patch")
  drag(tab, [(20.0, 20.0), (780.0, 500.0)])
  press(tab, "Go to your patch")
  expect is_over(tab, ".original")
}

test "a sign leads to the end of a likeness that's wider than the picture" {
  set_time_limit(120s)
  tab = open_with_patch()
  tab.set_reduced_motion(true)
  tab.click("Go to twin 6")
  expect tab.count(css(".paving")) == 1 and tab.count(css(".level-0")) == 1
  tab.click("Go to the first difference")
  expect number_in(tab, ".first-difference", "cx").is_near(400.0, 0.01)
  expect purple(tab).any(shape => middle_of(shape).distance_to(middle) < 38.0)
}

fn expect_apart(tab: BrowserTab) {
  boxes = tab.bounding_boxes(css(".sign, .zoom-controls"))
  for index, box in boxes { expect not boxes[..index].any(other => other.overlaps(box)) }
}

test "from high up, the patch's sign is kept, and every row still leads to its twin" {
  set_time_limit(120s)
  tab = open_with_patch()
  tab.set_reduced_motion(true)
  tab.type("Height", "3")
  expect tab.count(css(".sign")) == 7
  for number in 1..=6 {
    tab.type("Height", "6")
    expect tab.is_visible("Go to your patch")
    expect_apart(tab)
    tab.click(row(number))
    expect tab.is_visible("At twin {number}")
    tab.click("Back")
    wait(1s)
  }
}

test "on a phone that's held sideways, all six signs are clear of each other and the controls" {
  set_time_limit(120s)
  tab = open_with_patch()
  tab.set_reduced_motion(true)
  tab.resize(667, 375)
  wait(100ms)
  expect tab.texts(css(".sign")) == ["1", "2", "3", "4", "5", "6"]
  expect_apart(tab)
}

// A sign's disc, and then the tip of its arrow if it has one.
fn parts_of(tab: BrowserTab, sign: Str) -> List<BoundingBox> {
  disc = tab.bounding_box(css(sign))
  if tab.count(css("{sign} .pointer")) == 0 { return [disc] }
  bearing = numbers_in(attribute(tab, "{sign} .pointer", "style"))[0]
  tip = Spot { x: disc.x + 16.0, y: disc.y + 16.0 } + Spot.toward(bearing) * 30.0
  [disc, BoundingBox { x: tip.x - 0.5, y: tip.y - 0.5, width: 1.0, height: 1.0 }]
}

// `within` is the whole picture, or a half.
fn expect_all_whole(tab: BrowserTab, within: Str = ".scene") {
  picture = tab.bounding_box(css(within))
  var taken = tab.bounding_boxes(css(".zoom-controls, .toasts, .label, .label > *"))
    .filter(box => box.height > 0.0)
  expect tab.count(css("{within} .sign")) > 0
  for number in 1..=tab.count(css("{within} .sign")) {
    parts = parts_of(tab, "{within} .sign:nth-of-type({number})")
    for part in parts {
      expect picture.x <= part.x and part.x + part.width <= picture.x + picture.width
      expect picture.y <= part.y and part.y + part.height <= picture.y + picture.height
      expect not taken.any(other => other.overlaps(part))
    }

    taken.append(parts)
  }
}

test "in any window and from any height, every sign is whole, and nothing covers it" {
  set_time_limit(120s)
  (width, height) = each((1168, 600), (740, 360), (667, 375), (568, 240), (360, 700))
  tab = open_with_patch(width: width, height: height)
  tab.set_reduced_motion(true)
  for is_on_trip in [false, true] {
    if is_on_trip { tab.click(row(6)) }
    for step in ["-2", "0", "1.5", "4", "5", "6", "9", "24"] {
      tab.type("Height", step)
      wait(100ms)
      expect_all_whole(tab)
    }
  }
}

test "signs keep clear of a notice" {
  set_time_limit(120s)
  (width, height) = each((1168, 600), (667, 375), (360, 700))
  tab = open_with_patch(width: width, height: height)
  tab.set_reduced_motion(true)
  tab.type("Height", "1")
  tab.press_in(plaza, "enter")
  picture = tab.bounding_box(plaza)

  // Each drag takes the patch and its twins farther toward the notice, and then beyond it.
  for _ in 0..6 {
    drag(tab, [(2.0, picture.height - 2.0), (picture.width * 0.2, picture.height * 0.8)])
    expect tab.is_visible(bring_back)
    expect_all_whole(tab)
  }
}

// The bearings of a compass's N and E, clockwise from up.
fn compass_in(tab: BrowserTab, side: Side) -> List<F64> {
  expect tab.texts(css("#label-{side.name} text")) == ["E", "N"]
  ["north", "east"].map(
    needle => spot_in(tab, "#label-{side.name} .{needle} text", "x", "y").bearing().round() % 360.0
  )
}

test "each half has a label and a compass, which follow the twin's row" {
  set_time_limit(120s)
  tab = open_split(1)
  expect tab.texts(css(".label strong")) == ["Your patch", "Twin 1"]
  expect compass_in(tab, :original) == [0.0, 90.0] and compass_in(tab, :twin) == [36.0, 126.0]
  press(tab, row(2))
  expect tab.texts(css(".label strong")) == ["Your patch", "Twin 2"]
  expect compass_in(tab, :original) == [0.0, 90.0] and compass_in(tab, :twin) == [216.0, 126.0]
  expect tab.name_of(css("#label-twin .compass"))
    == "North is 144° left of up, and east is 126° right of up."
}

test "each half's signs lead both halves to the first difference, and back to the center" {
  set_time_limit(120s)
  tab = open_split(6)
  for side in Side.all {
    expect tab.count(css(".sign")) == 2 and tab.count(css(".to-first-difference")) == 2
    bearing = numbers_in(attribute(tab, ".half-{side.name} .pointer", "style"))[0]
    expect bearing.is_near(circle_in(tab, side, ".first-difference").0.bearing(), 0.1)
    press(tab, css(".half-{side.name} .to-first-difference"))
    expect Side.all.all(it => circle_in(tab, it, ".first-difference").0.length() < 0.01)
    expect tab.count(css(".sign")) == 2 and tab.count(css(".to-first-difference")) == 0
    press(tab, if side == :twin { "Go to twin 6" } else { "Go to your patch" })
    expect expect_in_step(tab).length() < 0.1
  }
}

test "in any window, a half's signs are whole, and clear of its label, its compass and the controls" {
  set_time_limit(120s)
  (width, height) = each((1168, 600), (667, 375), (390, 844), (568, 320))
  tab = open_with_patch(width: width, height: height)
  tab.set_reduced_motion(true)
  for control in [row(2), "Side by side", "Whole circle"] { press(tab, control) }

  // In the smallest window, a sign on the first difference would touch the label, so it's pointed
  // to.
  expect tab.count(css(".sign")) == if width == 568 { 1 } else { 0 }
  size = size_of(tab, :twin)

  // The center goes under the label, and then out past each corner. Each drag starts clear of the
  // controls.
  for (x, y) in [(-0.3, -0.42), (-0.8, -0.6), (0.8, -0.6), (0.8, 0.6), (-0.8, 0.6), (0.0, 0.6)] {
    press(tab, "Whole circle")
    way = Spot { x: x * size.x, y: y * size.y }
    drag_in(
      tab,
      :original,
      Spot { x: -way.x / 2.0, y: -way.y * if y < 0.0 { 0.3 } else { 0.7 } },
      way,
    )

    // A sign grows while the pointer is on it.
    tab.hover(css("h1"))
    for side in Side.all { expect_all_whole(tab, within: ".half-{side.name}") }
  }
}
