// A double click or a double tap does what one does, wherever the first half moves things about.
import test_tabs { BrowserTab, css, wait }
import ./helpers/acting { Pointer, click_at, click_in_place, drag, plaza, press, row }
import ./helpers/drawing {
  attribute, center_of_box, center_of_mark, is_over, marked, middle, placement, point_of,
}
import ./helpers/halves { compare_at, drag_in, expect_halves_mark, expect_in_step, is_split }
import ./helpers/notices { rise_over_patch, risky_points }
import ./helpers/opening {
  open_album, open_plaza, open_split_at_ground, open_trip, open_with_patch,
}
import ./helpers/panel {
  add_to_patch, bring_back, expect_patch, findings, reach_name, shows_message, text_of,
}
import ./rules/spot { Spot }

with test_tabs

fn click_twice(tab: BrowserTab, control: Str, pause: Duration) {
  tab.hover(control)
  click_in_place(tab)
  wait(pause)
  click_in_place(tab)
}

fn tap_twice(tab: BrowserTab, pointer: Pointer, point: Spot) {
  for pause in [200ms, 1s] { click_at(tab, pointer, point, pause) }
}

test "a double click on a sign or a row goes to its twin" {
  set_time_limit(120s)
  tab = open_with_patch()
  (control, number) = each(("Go to twin 6", 6), (row(2), 2))
  click_twice(tab, control, 150ms)
  wait(3s)
  expect tab.is_visible("At twin {number}") and is_over(tab, ".twin")
}

// What the page says, and where the camera is.
fn outcome(tab: BrowserTab) -> (Text, Text) {
  (tab.screen(), attribute(tab, "#plaza .original", "transform"))
}

// With no flights, a second click finds the pavement at rest, and the next signs in place.
test "a double click on anything that leads to a twin or back does what one click does" {
  set_time_limit(120s)
  tab = open_with_patch()
  tab.set_reduced_motion(true)
  rows = List.filled_by(6, index => row(index + 1))
  signs = List.filled_by(6, index => "Go to twin {index + 1}")
  (twin, is_on_trip, height, controls) = each(
    (1, false, "0", rows),
    (1, false, "3", signs + ["Go to your patch"]),
    (1, true, "0", rows[2..4].list() + ["Back"]),
    (6, true, "0", rows[..1].list() + ["Go to the other end", "Go to the first difference"]),
  )
  for control in controls {
    var outcomes = List<(Text, Text)>()
    for is_double in [false, true] {
      press(tab, row(twin))
      if not is_on_trip { press(tab, "Back") }
      tab.type("Height", height)
      if is_double { click_twice(tab, control, 400ms) } else { tab.click(control) }
      wait(1s)
      outcomes.push(outcome(tab))
    }

    expect outcomes[1] == outcomes[0]
  }
}

test "a double tap on a phone counts once, though the finger lands a little way off" {
  set_time_limit(120s)
  tab = open_with_patch()
  tab.set_reduced_motion(true)
  tab.resize(360, 700)
  for (control, heading) in [(row(1), "At twin 1"), ("Back", "Your patch of 26 stones")] {
    tab.focus(control)
    spot = point_of(tab, control)
    for drift in [0.0, 15.0] {
      click_at(tab, :finger, spot + Spot { x: drift }, pause: 200ms)
    }

    expect tab.texts(css("h2")) == [heading] and tab.count(css(".outlining")) == 0
    wait(1s)
  }
}

test "only the second half of a double click is dropped, and not a later click, a key or a drag" {
  set_time_limit(120s)
  tab = open_with_patch()
  click_twice(tab, row(2), 600ms)
  expect tab.is_visible("At twin 1")
  click_twice(tab, row(3), 150ms)
  tab.press_in(row(4), "enter")
  expect tab.is_visible("At twin 4")

  press(tab, "Back")
  tab.click("Go to twin 6")
  wait(300ms)
  tab.pointer_down()
  tab.point_at(plaza, 600.0, 400.0)
  held = center_of_mark(tab, ".twin")
  wait(3s)
  expect center_of_mark(tab, ".twin") == held and not is_over(tab, ".twin")
}

test "a split in flight opens at rest, and a double click splits or joins once" {
  set_time_limit(120s)
  tab = open_trip(1)
  tab.click(row(5))
  wait(600ms)
  for is_splitting in [true, false] {
    click_twice(tab, if is_splitting { "Side by side" } else { "One picture" }, 400ms)
    wait(2400ms)
    expect is_split(tab) == is_splitting and tab.count(css(".tracing")) == 0
    if is_splitting { expect expect_in_step(tab).length() < 0.1 }
  }

  expect center_of_mark(tab, ".twin").distance_to(middle) < 0.1
  for _ in 0..2 {
    tab.click("Side by side")
    expect is_split(tab)
    tab.press("escape")
    expect not is_split(tab)
  }
}

test "a double click or a key adds once, even if Escape and Back follow at once" {
  set_time_limit(120s)
  tab = open_split_at_ground(2)
  (is_by_key, pause) = (each(false, true), each(0s, 2s))
  compare_at(tab, 60.0, -80.0)

  // Asking for a box moves the test to Chromium, where a disabled button loses the focus.
  expect tab.bounding_box(add_to_patch).height > 0.0
  if is_by_key { tab.press_in(add_to_patch, "enter") } else { tab.double_click(add_to_patch) }
  wait(pause)
  tab.press("escape")
  expect tab.is_visible("At twin 2") and marked(tab, ".twin").size == 27
  expect text_of(tab, "#verdict").starts_with(
    "The two places match for 12.2 paces in every direction, which takes in 565 stones."
  )
  wait(pause)
  tab.click("Back")
  expect not findings(tab).starts_with("97")
  wait(2s)
  expect_patch(tab, "27 stones", 98)
}

test "a second click on Add to my patch counts if Enter has marked another pair meanwhile" {
  set_time_limit(120s)
  tab = open_split_at_ground(6)
  drag_in(tab, :original, Spot {}, Spot { x: -140.0 })
  for size in [27, 28] {
    tab.press_in(plaza, "enter")
    click_at(tab, :mouse, point_of(tab, add_to_patch), pause: 100ms)
    expect_halves_mark(tab, size)
    for _ in 0..3 { tab.press_in(plaza, "right") }
  }
}

test "a double click on a card asks for that card's hint, whatever comes under the pointer" {
  set_time_limit(120s)
  (width, height) = each((550, 440), (740, 330), (390, 844))
  tab = open_album(width: width, height: height)
  for name in ["Crown", "Rose", "Sun"] {
    point = reach_name(tab, "Find a {name}")
    for pause in [400ms, 1s] { click_at(tab, :mouse, point, pause) }
    expect shows_message(tab, "There’s a {name} at the ring. Tap it to collect it.")
  }
}

test "a double click on Bring it back gives the old patch, and one on × keeps the new" {
  set_time_limit(120s)
  pointer = each(Pointer.mouse, Pointer.finger)
  tab = open_plaza(pointer: pointer)
  rise_over_patch(tab)
  click_at(tab, pointer, Spot { x: 450.0, y: 450.0 })
  (descends, button, size) = each(
    (true, bring_back, "26 stones"),
    (false, bring_back, "26 stones"),
    (false, "Dismiss", "1 tile"),
  )
  if descends { press(tab, "Descend") }
  tap_twice(tab, pointer, point_of(tab, button))
  expect tab.texts(css("h2")) == ["Your patch of {size}"] and not tab.is_visible(bring_back)
}

// Each way to get a notice. With two, the second moves into the place of the first.
type Notice = offer | two_offers | empty_outline

fn bring_up(tab: BrowserTab, notice: Notice) {
  tab.click("Pick one for me")
  if notice == :empty_outline {
    tab.click("Outline a patch")
    drag(tab, [(100.0, 200.0), (200.0, 200.0)])
  } else {
    for height in 1..=(if notice == :offer { 1 } else { 2 }) {
      if height == 2 { tab.click("Pick one for me") }
      tab.type("Height", "{height}")
      tab.press_in(plaza, "enter")
    }
  }

  wait(1s)
}

test "a double click on any part of any notice does what one click does" {
  set_time_limit(240s)
  (width, height, pointer) = each((1168, 600, Pointer.mouse), (390, 844, Pointer.finger))
  (tab, notice) = (open_plaza(width: width, height: height, pointer: pointer), each(Notice.all))
  bring_up(tab, notice)
  first = tab.bounding_box(css(".toasts > :first-child"))
  buttons = tab.bounding_boxes(css(".toasts > :first-child button"))
  for point in buttons.map(center_of_box)
      + [Spot { x: first.x + 30.0, y: center_of_box(first).y }] {
    var outcomes = List<(Text, Text)>()
    for is_double in [false, true] {
      tab.reload()
      bring_up(tab, notice)
      if is_double { tap_twice(tab, pointer, point) } else { click_at(tab, pointer, point) }
      outcomes.push((tab.screen(), placement(tab)))
    }

    expect outcomes[1] == outcomes[0]
  }
}

test "the second half of a double tap on the pavement doesn't press what the first half made appear" {
  set_time_limit(240s)
  pointer = each(Pointer.finger, Pointer.mouse)
  tab = open_plaza(width: 390, height: 844, pointer: pointer)
  rise_over_patch(tab)
  (points, before) = (risky_points(tab), placement(tab))
  for point in points {
    tap_twice(tab, pointer, point)
    expect tab.is_visible(bring_back) and placement(tab) == before
    tab.press_in(bring_back, "enter")
    wait(100ms)
  }
}

test "quick taps on the pavement all count, and a finger may just miss a button" {
  set_time_limit(120s)
  tab = open_plaza(width: 390, height: 844, pointer: :finger)
  press(tab, "Pick one for me")
  for size in [25, 26, 25] {
    click_at(tab, :finger, point_of(tab, plaza), pause: 200ms)
    expect tab.is_visible("Your patch of {size} stones")
  }

  button = tab.bounding_box("Outline a patch")
  click_at(tab, :finger, Spot { x: button.x - 3.0, y: center_of_box(button).y })
  expect tab.is_visible("Stop outlining")
}
