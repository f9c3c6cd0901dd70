// One tap or click acts once, and only on what was there when it began. A point is in pixels from
// the window's top left.
import test_tabs { BoundingBox, BrowserTab, css, wait }
import ./helpers/acting { Pointer, click_at, drag, let_go, plaza, press, put_down, row }
import ./helpers/drawing { center_of_box, center_of_mark, marked, placement, point_of }
import ./helpers/opening { open_plaza }
import ./helpers/panel { bring_back }
import ./rules/spot { Spot }

with test_tabs

// The next tap on the pavement will replace this patch.
fn rise_over_patch(tab: BrowserTab) {
  for control in ["Pick one for me", "Rise"] { press(tab, control) }
}

test "a tap where the notice's buttons are about to appear leaves the old patch on offer" {
  set_time_limit(120s)
  tab = open_plaza(width: 390, height: 844, pointer: :finger)
  rise_over_patch(tab)
  click_at(tab, :finger, Spot { x: each(352.0, 272.0, 150.0), y: 56.0 })
  expect tab.is_visible("Your patch of 1 tile") and tab.is_visible(bring_back)
  click_at(tab, :finger, point_of(tab, bring_back))
  expect tab.is_visible("Your patch of 26 stones")
}

test "a tap near the side of the picture moves nothing, and a later one on the sign does" {
  set_time_limit(120s)
  tab = open_plaza(width: 390, height: 844, pointer: :finger)
  before = placement(tab)
  click_at(tab, :finger, Spot { x: each(28.0, 362.0), y: 236.0 }, pause: 3s)
  expect tab.is_visible("Your patch of 1 stone") and placement(tab) == before
  click_at(tab, :finger, point_of(tab, "Go to your patch"), pause: 3s)
  expect center_of_mark(tab, ".original").distance_to(point_of(tab, plaza)) < 0.5
}

// A finger that lands this near a control is taken to mean it.
fn is_near(box: BoundingBox, point: Spot) -> Bool {
  box.overlaps(BoundingBox { x: point.x - 16.0, y: point.y - 16.0, width: 32.0, height: 32.0 })
}

// The points of bare pavement where signs and notices come: all round the picture, and on each
// button of a notice.
fn risky_points(tab: BrowserTab) -> List<Spot> {
  tab.press_in(plaza, "enter")
  wait(1s)
  var points = tab.bounding_boxes(css(".toasts button")).map(center_of_box)
  tab.press_in(bring_back, "enter")
  wait(1s)
  (picture, covers) = (tab.bounding_box(plaza), tab.bounding_boxes(css(".sign, .lift")))
  for across in 0..=2 {
    for down in 0..=3 {
      points.push(Spot {
        x: picture.x + 28.0 + (picture.width - 56.0) * F64(across) / 2.0,
        y: picture.y + 28.0 + (picture.height - 56.0) * F64(down) / 3.0,
      })
    }
  }

  points.filter(point => not covers.any(box => is_near(box, point)))
}

test "in any window, a tap on the pavement chooses the tile there, and does nothing more" {
  set_time_limit(240s)
  (width, height, pointer) =
    each((390, 844, Pointer.finger), (667, 375, Pointer.finger), (667, 375, Pointer.mouse))
  tab = open_plaza(width: width, height: height, pointer: pointer)
  rise_over_patch(tab)
  (points, picture, before) = (risky_points(tab), tab.bounding_box(plaza), placement(tab))
  expect points.size >= 8
  for point in points {
    click_at(tab, pointer, point)
    expect (point - Spot { x: picture.x, y: picture.y }).is_inside(marked(tab, ".original")[0])
    expect tab.is_visible("Your patch of 1 tile") and placement(tab) == before
    tab.press_in(bring_back, "enter")
    wait(100ms)
  }
}

test "nor does the second half of a double tap press what the first half made appear" {
  set_time_limit(240s)
  pointer = each(Pointer.finger, Pointer.mouse)
  tab = open_plaza(width: 390, height: 844, pointer: pointer)
  rise_over_patch(tab)
  (points, before) = (risky_points(tab), placement(tab))
  for point in points {
    tap_twice(tab, pointer, point)
    expect tab.is_visible(bring_back) and placement(tab) == before
    tab.press_in(bring_back, "enter")
    wait(100ms)
  }
}

test "a press that began before a sign or a row came doesn't go to its twin" {
  set_time_limit(120s)
  pointer = each(Pointer.finger, Pointer.mouse)
  tab = open_plaza(pointer: pointer)
  press(tab, "Pick one for me")
  for point in ["Go to twin 5", row(1), row(3)].map(it => point_of(tab, it)) {
    tab.press_in("Pick one for me", "enter")
    put_down(tab, pointer, point)
    expect tab.is_visible("Searching…")
    wait(100ms)
    expect tab.count(css(".twins button")) == 6
    let_go(tab, pointer)
    wait(1s)
    expect tab.has_text(css("h2"), "Your patch of ")
  }
}

fn tap_twice(tab: BrowserTab, pointer: Pointer, point: Spot) {
  for pause in [200ms, 1s] { click_at(tab, pointer, point, pause) }
}

test "a double click on Bring it back gives the old patch, and one on × keeps the new" {
  set_time_limit(120s)
  pointer = each(Pointer.mouse, Pointer.finger)
  tab = open_plaza(pointer: pointer)
  rise_over_patch(tab)
  click_at(tab, pointer, Spot { x: 450.0, y: 450.0 })
  (descends, button, size) = each(
    (true, bring_back, "26 stones"),
    (false, bring_back, "26 stones"),
    (false, "Dismiss", "1 tile"),
  )
  if descends { press(tab, "Descend") }
  tap_twice(tab, pointer, point_of(tab, button))
  expect tab.texts(css("h2")) == ["Your patch of {size}"] and not tab.is_visible(bring_back)
}

// Each way to get a notice. With two, the second moves into the place of the first.
type Notice = offer | two_offers | empty_outline

fn bring_up(tab: BrowserTab, notice: Notice) {
  tab.click("Pick one for me")
  if notice == :empty_outline {
    tab.click("Outline a patch")
    drag(tab, [(100.0, 200.0), (200.0, 200.0)])
  } else {
    for height in 1..=(if notice == :offer { 1 } else { 2 }) {
      if height == 2 { tab.click("Pick one for me") }
      tab.type("Height", "{height}")
      tab.press_in(plaza, "enter")
    }
  }

  wait(1s)
}

test "a double click on any part of any notice does what one click does" {
  set_time_limit(240s)
  (width, height, pointer) = each((1168, 600, Pointer.mouse), (390, 844, Pointer.finger))
  (tab, notice) = (open_plaza(width: width, height: height, pointer: pointer), each(Notice.all))
  bring_up(tab, notice)
  first = tab.bounding_box(css(".toasts > :first-child"))
  buttons = tab.bounding_boxes(css(".toasts > :first-child button"))
  for point in buttons.map(center_of_box)
      + [Spot { x: first.x + 30.0, y: center_of_box(first).y }] {
    var outcomes = List<(Text, Text)>()
    for is_double in [false, true] {
      tab.reload()
      bring_up(tab, notice)
      if is_double { tap_twice(tab, pointer, point) } else { click_at(tab, pointer, point) }
      outcomes.push((tab.screen(), placement(tab)))
    }

    expect outcomes[1] == outcomes[0]
  }
}

test "a notice that came up under a finger lasts its ten seconds" {
  set_time_limit(120s)
  tab = open_plaza(width: 390, height: 844, pointer: :finger)
  rise_over_patch(tab)
  click_at(tab, :finger, Spot { x: each(352.0, 272.0), y: 56.0 }, pause: 9s)
  expect tab.is_visible(bring_back)
  wait(2s)
  expect not tab.is_visible(bring_back)
}

test "quick taps on the pavement all count, and a finger may just miss a button" {
  set_time_limit(120s)
  tab = open_plaza(width: 390, height: 844, pointer: :finger)
  press(tab, "Pick one for me")
  for size in [25, 26, 25] {
    click_at(tab, :finger, point_of(tab, plaza), pause: 200ms)
    expect tab.is_visible("Your patch of {size} stones")
  }

  button = tab.bounding_box("Outline a patch")
  click_at(tab, :finger, Spot { x: button.x - 3.0, y: center_of_box(button).y })
  expect tab.is_visible("Stop outlining")
}
