// A tap or a click doesn't press a sign, a notice or a row that comes up under it. A point is in
// pixels from the window's top left.
import test_tabs { css, wait }
import ./helpers/acting { Pointer, click_at, let_go, plaza, press, put_down, row }
import ./helpers/drawing { center_of_mark, marked, placement, point_of }
import ./helpers/notices { rise_over_patch, risky_points }
import ./helpers/opening { open_plaza }
import ./helpers/panel { bring_back }
import ./rules/spot { Spot }

with test_tabs

test "a tap where the notice's buttons are about to appear leaves the old patch on offer" {
  set_time_limit(120s)
  tab = open_plaza(width: 390, height: 844, pointer: :finger)
  rise_over_patch(tab)
  click_at(tab, :finger, Spot { x: each(352.0, 272.0, 150.0), y: 56.0 })
  expect tab.is_visible("Your patch of 1 tile") and tab.is_visible(bring_back)
  click_at(tab, :finger, point_of(tab, bring_back))
  expect tab.is_visible("Your patch of 26 stones")
}

test "a tap near the side of the picture moves nothing, and a later one on the sign does" {
  set_time_limit(120s)
  tab = open_plaza(width: 390, height: 844, pointer: :finger)
  before = placement(tab)
  click_at(tab, :finger, Spot { x: each(28.0, 362.0), y: 236.0 }, pause: 3s)
  expect tab.is_visible("Your patch of 1 stone") and placement(tab) == before
  click_at(tab, :finger, point_of(tab, "Go to your patch"), pause: 3s)
  expect center_of_mark(tab, ".original").distance_to(point_of(tab, plaza)) < 0.5
}

test "in any window, a tap on the pavement chooses the tile there, and does nothing more" {
  set_time_limit(240s)
  (width, height, pointer) =
    each((390, 844, Pointer.finger), (667, 375, Pointer.finger), (667, 375, Pointer.mouse))
  tab = open_plaza(width: width, height: height, pointer: pointer)
  rise_over_patch(tab)
  (points, picture, before) = (risky_points(tab), tab.bounding_box(plaza), placement(tab))
  expect points.size >= 8
  for point in points {
    click_at(tab, pointer, point)
    expect (point - Spot { x: picture.x, y: picture.y }).is_inside(marked(tab, ".original")[0])
    expect tab.is_visible("Your patch of 1 tile") and placement(tab) == before
    tab.press_in(bring_back, "enter")
    wait(100ms)
  }
}

test "a press that began before a sign or a row came doesn't go to its twin" {
  set_time_limit(120s)
  pointer = each(Pointer.finger, Pointer.mouse)
  tab = open_plaza(pointer: pointer)
  press(tab, "Pick one for me")
  for point in ["Go to twin 5", row(1), row(3)].map(it => point_of(tab, it)) {
    tab.press_in("Pick one for me", "enter")
    put_down(tab, pointer, point)
    expect tab.is_visible("Searching…")
    wait(100ms)
    expect tab.count(css(".twins button")) == 6
    let_go(tab, pointer)
    wait(1s)
    expect tab.has_text(css("h2"), "Your patch of ")
  }
}

test "a notice that came up under a finger lasts its ten seconds" {
  set_time_limit(120s)
  tab = open_plaza(width: 390, height: 844, pointer: :finger)
  rise_over_patch(tab)
  click_at(tab, :finger, Spot { x: each(352.0, 272.0), y: 56.0 }, pause: 9s)
  expect tab.is_visible(bring_back)
  wait(2s)
  expect not tab.is_visible(bring_back)
}
