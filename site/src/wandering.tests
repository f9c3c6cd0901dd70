// The pavement as it's drawn, and the ways to move over it.
import test_tabs { css, wait }
import ./helpers/acting { drag, plaza, press, tap, triangle }
import ./helpers/drawing {
  attribute, center_of_mark, has_shape, is_in_picture, marked, middle, numbers_in, paving,
  placement, point_of,
}
import ./helpers/opening { link_to, open_plaza, open_with_patch }
import ./rules/address { read_address }
import ./rules/pavement { levels }
import ./rules/plain { Chart }
import ./rules/spot { Spot }

with test_tabs

fn expect_paved(drawn: [List<Spot>]) {
  for column in 0..=20 {
    for line in 0..=15 {
      pixel = Spot { x: F64(column) * 39.97, y: F64(line) * 39.97 }
      expect drawn.count(shape => pixel.is_inside(shape)) == 1
    }
  }
}

test "the picture is paved from edge to edge, one stone deep" {
  set_time_limit(120s)
  expect_paved(paving(open_plaza(), ".paving"))
}

test "far from the start, each stone is drawn where its exact corners are" {
  set_time_limit(120s)
  written = each("A399000000000 B-250000000000", "B-3000000 D2000000 L23")
  address = read_address(written)
  tab = open_plaza(link_to(written))
  drawn = paving(tab, ".level-{address.level}")

  chart = Chart.beside(levels[address.level], address.stone)
  center = chart.center([address.stone])
  expected = chart.stones_near(center, 15.0)
    .map(stone => chart.outline(stone).map(spot => (spot - center) * 38.0 + middle))
  expect expected.all(shape => not shape.any(is_in_picture) or has_shape(drawn, shape))
  expect drawn.all(shape => not shape.any(is_in_picture) or has_shape(expected, shape))
}

test "the stones follow a drag, and are the same after going away and back" {
  set_time_limit(120s)
  tab = open_plaza()
  before = paving(tab, ".paving")
  drag(tab, [(300.0, 300.0), (700.0, 200.0)])
  after = paving(tab, ".paving")
  expect_paved(after)
  for shape in before {
    moved = shape.map(spot => spot + Spot { x: 400.0, y: -100.0 })
    if moved.any(is_in_picture) { expect has_shape(after, moved) }
  }

  for _ in 0..4 { drag(tab, [(300.0, 300.0), (700.0, 200.0)]) }
  for _ in 0..5 { drag(tab, [(700.0, 200.0), (300.0, 300.0)]) }
  expect paving(tab, ".paving") == before
}

test "a rise merges the stones into larger tiles, whose corners are stones' corners" {
  set_time_limit(120s)
  tab = open_plaza()
  tab.click("Rise")
  wait(2s)
  expect tab.texts(css("#level > *")) == ["Level 1", "A tile’s side is 1.6 paces"]
  (stones, tiles) = (paving(tab, ".level-0"), paving(tab, ".level-1"))
  expect_paved(tiles)
  ratio = tiles[0][0].distance_to(tiles[0][1]) / stones[0][0].distance_to(stones[0][1])
  expect ratio.is_near(1.618, 0.005)
  for corner in tiles.flat_map(tile => tile.filter(is_in_picture)) {
    expect has_shape(stones, [corner])
  }
}

test "halfway up, the next level is just outlines round the stones" {
  set_time_limit(120s)
  tab = open_plaza()
  tab.type("Height", "0.5")
  expect attribute(tab, ".level-1", "fill-opacity").to_float() == 0.0
  expect attribute(tab, ".level-1", "stroke-opacity").to_float() == 1.0
}

test "quick presses of Rise add up, and there's a top and a bottom" {
  set_time_limit(120s)
  tab = open_plaza()
  for _ in 0..3 { tab.click("Rise") }
  wait(2s)
  expect tab.texts(css("#level > *")) == ["Level 3", "A tile’s side is 4.2 paces"]
  tab.type("Height", "24")
  expect tab.is_disabled("Rise") and tab.is_visible("A tile’s side is 103,682 paces")
  tab.type("Height", "-2")
  expect tab.is_disabled("Descend") and tab.is_visible("On the ground")
}

test "taking hold of the pavement ends a flight" {
  set_time_limit(120s)
  tab = open_plaza()
  tab.click("Rise")
  wait(200ms)
  drag(tab, [(300.0, 300.0), (350.0, 300.0)])
  wait(2s)
  expect tab.is_visible("On the ground")
}

test "the keys walk, tap and rise" {
  set_time_limit(120s)
  tab = open_plaza()
  shape = paving(tab, ".paving").first_where(it => middle.is_inside(it)) else panic("there's a gap")
  tab.press_in(plaza, "enter")
  expect has_shape(marked(tab, ".original"), shape)
  tab.press_in(plaza, "right")
  expect has_shape(paving(tab, ".paving"), shape.map(spot => spot - Spot { x: 20.0 }))
  tab.press_in(plaza, "-")
  wait(2s)
  expect tab.is_visible("Level 1")
}

test "a pinch rises" {
  set_time_limit(120s)
  tab = open_plaza()
  tab.finger_down(plaza, 200.0, 300.0)
  tab.finger_down(plaza, 600.0, 300.0, finger: 2)
  tab.finger_move(plaza, 350.0, 300.0, finger: 2)
  expect tab.is_visible("Level 2")
}

test "the wheel rises, and comes down again to the same stones" {
  set_time_limit(120s)
  tab = open_plaza()
  before = paving(tab, ".paving")
  for _ in 0..6 { tab.scroll_by(plaza, 0.0, 100.0) }
  expect not tab.is_visible("On the ground")
  for _ in 0..6 { tab.scroll_by(plaza, 0.0, -100.0) }
  after = paving(tab, ".paving")
  expect tab.is_visible("On the ground") and before.all(shape => has_shape(after, shape))
}

test "a flick slides on, and comes to rest" {
  set_time_limit(120s)
  tab = open_plaza()
  tap(tab, middle)
  place = attribute(tab, "#plaza .original", "transform")
  tab.finger_down(plaza, 10.0, 10.0)
  for step in 1..=5 {
    wait(16ms)
    tab.finger_move(plaza, 10.0 + F64(step) * 30.0, 10.0)
  }

  tab.finger_up()
  wait(4s)
  rested = attribute(tab, "#plaza .original", "transform")
  expect numbers_in(rested)[0] - numbers_in(place)[0] > 300.0
  wait(1s)
  expect attribute(tab, "#plaza .original", "transform") == rested
}

test "a drag, an outline, a pinch, the wheel or a key takes over from a flight" {
  set_time_limit(120s)
  tab = open_plaza()
  tab.click("Rise")
  wait(200ms)
  match each(0..5) {
    0 => drag(tab, [(300.0, 300.0), (350.0, 300.0)])
    1 => {
      tab.key_down("shift")
      drag(tab, triangle)
    }
    2 => {
      tab.finger_down(plaza, 200.0, 300.0)
      tab.finger_down(plaza, 600.0, 300.0, finger: 2)
      tab.finger_move(plaza, 640.0, 300.0, finger: 2)
    }
    3 => tab.scroll_by(plaza, 0.0, -10.0)
    else => tab.press_in(plaza, "right")
  }

  taken = placement(tab)
  wait(2s)
  expect placement(tab) == taken and tab.is_visible("On the ground")
}

test "the wheel goes on rising when the patch's sign comes under the pointer" {
  set_time_limit(120s)
  tab = open_with_patch()
  tab.type("Height", "1")
  for _ in 0..2 { tab.scroll_by("Go to your patch", 0.0, 100.0) }
  expect tab.texts(css("#level strong")) == ["Level 2"]
}

test "the wheel zooms about the pointer, over the plaza and everything that floats on it" {
  set_time_limit(120s)
  tab = open_with_patch()
  if each(false, true) { press(tab, "Go to twin 6") }
  corner = point_of(tab, plaza) - middle
  for index in 1..=tab.count(css(".scene > *")) {
    part = css(".scene > :nth-child({index})")
    pointer = point_of(tab, part) - corner
    before = center_of_mark(tab, ".original") - pointer
    size = numbers_in(attribute(tab, "#plaza .original", "transform"))[2]
    tab.scroll_by(part, 0.0, -10.0)
    growth = numbers_in(attribute(tab, "#plaza .original", "transform"))[2] / size
    expect growth > 1.01
    expect center_of_mark(tab, ".original").distance_to(pointer + before * growth) < 0.5
  }
}
