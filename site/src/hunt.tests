// Choosing a patch, and the search for its twins.
import random
import test_tabs { BrowserTab, css, wait }
import ./helpers/acting { album_tab, drag, hold_along, plaza, press, tap, triangle }
import ./helpers/drawing {
  attribute, center_of_mark, center_of_shapes, has_shape, marked, middle, numbers_in, paving,
  placement, tracing,
}
import ./helpers/notices { rise_over_patch }
import ./helpers/opening { open_plaza, picked_stones }
import ./helpers/panel { bring_back, facings, findings, ways }
import ./rules/pavement { ground }
import ./rules/plain { middle_of }
import ./rules/spot { Spot }

with test_tabs

const some_of_them = " Here are some of the nearest and the most alike."

fn outline(tab: BrowserTab, route: [(F64, F64)]) {
  tab.click("Outline a patch")
  drag(tab, route)
}

test "an outline takes the stones inside it, and their twins are counted" {
  set_time_limit(120s)
  tab = open_plaza()
  outline(tab, triangle)
  corners = triangle.map(((x, y)) => Spot { x, y })
  inside = paving(tab, ".paving").filter(shape => middle_of(shape).is_inside(corners))
  drawn = marked(tab, ".original")
  expect drawn.size == inside.size and inside.all(shape => has_shape(drawn, shape))
  expect tab.is_visible("Your patch of {inside.size} stones")

  stones = inside.map(shape => ground.stone_under((middle_of(shape) - middle) / 38.0))
  count = plain.distances_to_copies(ground, stones, 25.0).size
  expect tab.texts(css("#findings"))
    == ["{count.with_commas()} twins within 25 paces.{some_of_them}"]
  expect not tab.is_visible("Search twice as far")
}

test "each twin is drawn where its row says, and faces as it says" {
  set_time_limit(120s)
  tab = open_plaza()
  outline(tab, triangle)
  original = marked(tab, ".original")
  said = ways(tab)
  expect said.size == 6
  for index, facing in facings(tab) {
    twin = marked(tab, ".twin-{index + 1}")
    (from, to) = (center_of_shapes(original), center_of_shapes(twin))
    tracing = tracing(facing, from, to)
    expect original.all(shape => has_shape(twin, shape.map(spot => tracing.carry(spot))))

    heading = (to - from) / from.distance_to(to)
    expect numbers_in(said[index])[0].is_near(from.distance_to(to) / 38.0, 0.051)
    expect said[index].contains("north") == (heading.y < -0.3827)
    expect said[index].contains("east") == (heading.x > 0.3827)
  }
}

test "the page says when it finds no twin, and can search farther" {
  set_time_limit(120s)
  tab = open_plaza()
  tab.type("Height", "0.5")
  outline(tab, [(5.0, 5.0), (795.0, 5.0), (795.0, 595.0), (5.0, 595.0)])
  expect tab.texts(css("#findings")) == [
    "No twin was found within 25 paces. Copies that overlap your patch don’t count. There are twins farther off, and a smaller patch has nearer ones.",
  ]
  expect tab.count(css(".twin")) == 0
  tab.click("Search twice as far")
  wait(100ms)
  expect tab.is_visible("Your patch of 647 stones") and tab.count(css("#plaza .twin")) == 4
  expect tab.texts(css("#findings")) == ["10 twins within 50 paces.{some_of_them}"]
}

test "a search is doubled three times, and each count is what tracing finds" {
  set_time_limit(240s)
  tab = open_plaza()
  tab.resize(1968, 1600)
  tab.type("Height", "0.5")
  wait(100ms)
  outline(tab, [(5.0, 5.0), (1595.0, 5.0), (1595.0, 1595.0), (5.0, 1595.0)])
  half = 795.0 / 38.0 * 1.618034.sqrt()
  stones = ground.stones_near(Spot {}, 40.0)
    .filter(stone => max(ground.center(stone).x.abs(), ground.center(stone).y.abs()) < half)
  expect tab.is_visible("Your patch of {stones.size.with_commas()} stones")

  distances = plain.distances_to_copies(ground, stones, 200.0)
  for reach in [25, 50, 100, 200] {
    if reach > 25 { tab.click("Search twice as far") }
    wait(100ms)
    count = distances.count(distance => distance <= F64(reach))
    found = if count == 0 { "No twin was found" } else { "{count} twins" }
    expect findings(tab).starts_with("{found} within {reach} paces.")
    expect tab.is_visible("Search twice as far") == (reach < 200)
  }
}

test "no search is offered beyond 200 paces, however few twins are listed" {
  set_time_limit(240s)
  tab = open_plaza()
  tab.resize(3568, 3200)
  tab.type("Height", "0.5")
  wait(100ms)
  outline(tab, [(5.0, 5.0), (3195.0, 5.0), (3195.0, 3195.0), (5.0, 3195.0)])
  expect tab.is_visible("Your patch of 14,056 stones")
  for reach in [25, 50, 100] {
    expect findings(tab).starts_with("No twin was found within {reach} paces.")
    tab.click("Search twice as far")
    wait(100ms)
  }

  expect tab.texts(css("#findings")) == ["13 twins within 200 paces.{some_of_them}"]
  expect tab.count(css(".twins li")) == 3 and not tab.is_visible("Search twice as far")
}

test "taps add stones and take them out again" {
  set_time_limit(120s)
  tab = open_plaza()
  beside = Spot { x: 460.0, y: 310.0 }
  tap(tab, middle)
  tap(tab, beside)
  expect tab.is_visible("Your patch of 2 stones")
  tap(tab, middle)
  expect marked(tab, ".original").map(shape => beside.is_inside(shape)) == [true]
  tap(tab, beside)
  expect tab.is_visible("Every patch has a twin") and tab.count(css(".twin, .original")) == 0
}

test "a stone that touches the patch can be added, even if it's one of its twins" {
  set_time_limit(120s)
  tab = open_plaza()
  tap(tab, middle)
  tap(tab, center_of_mark(tab, ".twin-1"))
  expect tab.is_visible("Your patch of 2 stones")
}

test "as a patch grows by taps, nothing covers a stone that's in it or touches it" {
  set_time_limit(120s)
  tab = open_plaza()
  (height, level) = each(("0", 0), ("0.5", 0), ("3.5", 3))
  tab.type("Height", height)
  stones = paving(tab, ".level-{level}")
  var rng = random.new(each(1, 2, 3))
  var next = middle + Spot { x: rng.float(), y: rng.float() } * 60.0
  for size in 1..=4 {
    tap(tab, next)
    patch = marked(tab, ".original")
    expect patch.size == size
    touching = stones.filter(shape => shape.any(corner => has_shape(patch, [corner])))

    // This step fails if the pointer would hit anything but the plaza.
    for shape in touching { tab.point_at(plaza, middle_of(shape).x, middle_of(shape).y) }
    neighbors = touching.filter(shape => not has_shape(patch, shape))
    next = middle_of(neighbors[rng.below(neighbors.size)])
  }
}

test "a tap 20 paces off adds to the patch, and one 40 paces off starts a new one" {
  set_time_limit(120s)
  tab = open_plaza()
  (screens, size) = each((1, "2 stones"), (2, "1 stone"))
  tap(tab, middle)
  for _ in 0..screens { drag(tab, [(20.0, 20.0), (780.0, 20.0)]) }
  tap(tab, middle)
  expect tab.is_visible("Your patch of {size}")
}

test "a tap on another level starts a patch of tiles, which is measured in paces too" {
  set_time_limit(120s)
  tab = open_plaza()
  tap(tab, middle)
  tab.type("Height", "2")
  tap(tab, Spot { x: 100.0, y: 100.0 })
  expect tab.is_visible("Your patch of 1 tile")
    and tab.has_text(css("#findings"), "within 65.5 paces")
}

test "a patch that's replaced by a tap from a little higher can be brought back" {
  set_time_limit(120s)
  tab = open_plaza()
  tab.click("Pick one for me")
  expect tab.is_visible("Tap the plaza to add or remove one.")
  tab.type("Height", "0.75")
  expect not tab.is_visible("Tap the plaza to add or remove one.")
  tap(tab, Spot { x: 100.0, y: 300.0 })
  expect tab.is_visible("Your patch of 1 tile")
  tab.click(bring_back)
  wait(100ms)
  expect tab.is_visible("Your patch of 26 stones")
  expect tab.texts(css("#findings")) == ["97 twins within 25 paces.{some_of_them}"]
}

fn portrait(tab: BrowserTab) -> List<Text> {
  ["thick", "thin"].map(shape => attribute(tab, ".chosen .stone-{shape}", "d"))
}

test "from any place and height, a tap changes the patch by one stone, or else can be undone" {
  set_time_limit(120s)
  tab = open_plaza()
  tab.type("Height", "1")
  tab.click("Pick one for me")
  (before, size) = (portrait(tab), marked(tab, ".original").size)
  tab.type("Height", each("-2", "1.5", "1.75", "24"))
  for _ in 0..each(0, 2) { drag(tab, [(20.0, 5.0), (780.0, 5.0)]) }
  tab.press_in(plaza, "enter")
  if (marked(tab, ".original").size - size).abs() == 1 { return }

  // A second stray tap mustn't take the way back with it.
  tab.type("Height", "9")
  tab.press_in(plaza, "enter")
  tab.click(bring_back)
  expect portrait(tab) == before
}

test "an empty outline is explained, and can be tried again" {
  set_time_limit(120s)
  tab = open_plaza()
  outline(tab, triangle[..2])
  expect tab.is_visible("There’s nothing inside that outline. Try a wider loop.")
  drag(tab, triangle)
  expect tab.count(css("#plaza .original")) == 1
}

test "an outline that's interrupted chooses nothing" {
  set_time_limit(120s)
  tab = open_plaza()
  tab.click("Outline a patch")
  tab.finger_down(plaza, 300.0, 200.0)
  for (x, y) in triangle { tab.finger_move(plaza, x, y) }
  expect tab.count(css(".trail")) == 1
  match each(0..3) {
    0 => tab.cancel_touch()
    1 => {
      tab.press("escape")
      tab.finger_up()
    }
    else => {
      tab.finger_down(plaza, 600.0, 300.0, finger: 2)
      tab.finger_up()
      tab.finger_up(finger: 2)
    }
  }

  wait(100ms)
  expect tab.count(css(".trail, .original")) == 0
}

test "a patch that's cleared during its search leaves no twins behind" {
  set_time_limit(120s)
  tab = open_plaza()
  tab.click("Pick one for me")
  expect tab.is_visible("Searching…")
  tab.click("Clear the patch")
  wait(1s)
  expect tab.count(css(".twin")) == 0 and not tab.is_visible("Searching…")
}

test "a patch that's changed during its search gets its own twins, and not the last one's" {
  set_time_limit(120s)
  tab = open_plaza()
  tab.click("Pick one for me")
  expect tab.is_visible("Searching…")
  tap(tab, middle + Spot { x: 5.0 * 38.0 })
  wait(1s)
  stones = picked_stones() + [ground.stone_under(Spot { x: 5.0 })]
  count = plain.distances_to_copies(ground, stones, 25.0).size
  expect tab.texts(css("#findings")) == ["{count} twins within 25 paces.{some_of_them}"]
}

test "holding Shift outlines without the button" {
  set_time_limit(120s)
  tab = open_plaza()
  tab.key_down("shift")
  drag(tab, triangle)
  expect tab.count(css("#plaza .original")) == 1
}

test "outlining is announced, and Escape or another tab ends it" {
  set_time_limit(120s)
  tab = open_plaza()
  (hint, before) = ("Draw a loop round any patch you like", placement(tab))
  for is_by_escape in [true, false] {
    press(tab, "Outline a patch")
    expect tab.is_visible(hint) and tab.is_visible("Stop outlining")
    if is_by_escape {
      tab.press("escape")
    } else {
      for control in [album_tab(), "Twins"] { press(tab, control) }
    }

    expect not tab.is_visible(hint) and not tab.is_visible("Stop outlining")
    expect tab.is_visible("Outline a patch")
  }

  drag(tab, triangle)
  expect placement(tab) != before and tab.is_visible("Every patch has a twin")
}

test "the wheel does nothing while an outline is being drawn, and rises again afterward" {
  set_time_limit(120s)
  tab = open_plaza()
  press(tab, "Outline a patch")
  before = placement(tab)
  hold_along(tab, triangle)
  tab.scroll_by(plaza, 0.0, 100.0)
  wait(300ms)
  expect placement(tab) == before and tab.value("Height") == "0"
  tab.pointer_up()
  expect tab.is_visible("Your patch of 11 stones")
  tab.scroll_by(plaza, 0.0, 100.0)
  expect tab.value("Height").to_float() is some(height) and height > 0.0
}

test "a held Enter taps once, a right click doesn't tap, and + descends" {
  set_time_limit(120s)
  tab = open_plaza()
  tab.focus(plaza)
  tab.key_down("enter")
  tab.key_repeat("enter")
  tab.key_up("enter")
  wait(1s)
  expect tab.is_visible("Your patch of 1 stone") and middle.is_inside(marked(tab, ".original")[0])
  before = (tab.screen(), placement(tab))
  tab.right_click(plaza)
  wait(1s)
  expect (tab.screen(), placement(tab)) == before
  tab.press("+")
  wait(2s)
  expect tab.value("Height") == "-1"
}

test "a patch of one stone isn't offered back when a tap replaces it" {
  set_time_limit(120s)
  tab = open_plaza()
  tap(tab, middle)
  press(tab, "Rise")
  expect tab.is_visible("A tap on this level starts a new patch.")
  tap(tab, Spot { x: 100.0, y: 450.0 })
  expect tab.is_visible("Your patch of 1 tile") and tab.count(css(".toasts > *")) == 0
}

test "Bring it back ends a patch that was outlined meanwhile, and doesn't offer that one back" {
  set_time_limit(120s)
  tab = open_plaza()
  rise_over_patch(tab)
  tap(tab, Spot { x: 82.0, y: 450.0 })
  outline(tab, [(300.0, 200.0), (500.0, 200.0), (500.0, 400.0), (300.0, 400.0)])
  expect tab.is_visible("Your patch of 34 tiles") and tab.count(css(".toasts > *")) == 1
  press(tab, bring_back)
  expect tab.is_visible("Your patch of 26 stones") and tab.count(css(".toasts > *")) == 0
}

test "a twin that has the same center as the patch is said to be 0 paces south" {
  set_time_limit(120s)
  tab = open_plaza()
  tap(tab, Spot { x: 425.0, y: 331.0 })
  tap(tab, Spot { x: 360.0, y: 341.0 })
  expect tab.is_visible("Your patch of 2 stones")
  expect findings(tab).starts_with("1,417 twins within 25 paces.")
  expect center_of_mark(tab, ".twin-1").distance_to(center_of_mark(tab, ".original")) < 0.1
  expect ways(tab)[0] == "0 paces south"
}
