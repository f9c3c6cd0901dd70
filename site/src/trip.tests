// A trip to a twin in one picture, and the likeness that it shows.
import test_tabs { BrowserTab, css, wait }
import ./helpers/acting { drag, plaza, press, row, tap, triangle }
import ./helpers/drawing {
  center_of_mark, has_shape, is_in_picture, is_over, marked, middle, number_in, numbers_in, purple,
  spot_in, tracing,
}
import ./helpers/opening { link_to, open_plaza, open_trip, open_with_patch }
import ./helpers/panel { extents, facings, findings, stopped_short, text_of }
import ./rules/address { Address, read_address }
import ./rules/pavement { ground, levels }
import ./rules/plain { Chart, Tracing, middle_of }
import ./rules/spot { Spot }

with test_tabs

test "a sign takes the visitor to its twin, and she can go to and fro, and come back" {
  set_time_limit(120s)
  tab = open_with_patch()
  way = center_of_mark(tab, ".twin-5") - center_of_mark(tab, ".original")
  press(tab, "Go to twin 5")
  expect tab.is_visible("At twin 5") and is_over(tab, ".twin")
  expect (middle - center_of_mark(tab, ".original")).bearing().is_near(way.bearing(), 0.1)
  press(tab, "Compare from your patch")
  expect tab.is_visible("At your patch") and is_over(tab, ".original")
  press(tab, "Go to the other end")
  expect is_over(tab, ".twin")
  press(tab, "Back")
  expect is_over(tab, ".original") and tab.count(css("#plaza .twin")) == 6
}

test "a change of mind in flight goes to the second twin" {
  set_time_limit(120s)
  tab = open_with_patch()
  tab.click("Go to twin 5")
  wait(500ms)
  expect tab.count(css(".tracing")) == 1
  press(tab, row(2))
  expect tab.is_visible("At twin 2") and is_over(tab, ".twin") and tab.count(css(".tracing")) == 0
}

test "a stray tap on a trip leaves the patch alone" {
  set_time_limit(120s)
  tab = open_with_patch()
  size = marked(tab, ".original").size
  press(tab, "Go to twin 1")
  tap(tab, middle)
  expect tab.is_visible("At twin 1") and marked(tab, ".original").size == size
}

// Pixels are rounded too coarsely to lay a tracing by, so this asks which stones are drawn.
fn exact_center(tab: BrowserTab, chart: Chart, mark: Str) -> Spot {
  spots = marked(tab, mark).map(shape => (middle_of(shape) - middle) / 38.0)
  chart.center(spots.map(spot => chart.on.stone_under(spot)))
}

test "at either end, the stones that are marked as different are those that a tracing shows to be" {
  set_time_limit(120s)
  (level, twin_number, is_at_twin) = each((0, 1, true), (0, 1, false), (0, 2, true), (3, 1, true))
  on = levels[level]
  chart = Chart { on }
  tab = open_with_patch(level)
  tab.set_reduced_motion(true)
  home = exact_center(tab, chart, ".original")
  twin = exact_center(tab, chart, ".twin-{twin_number}")
  out = tracing(facings(tab)[twin_number - 1], home, twin)
  back = Tracing {
    ..out,
    from: twin,
    to: home,
    degrees: if out.is_mirrored { out.degrees } else { -out.degrees },
  }

  tab.click("Go to twin {twin_number}")
  if not is_at_twin { tab.click("Compare from your patch") }

  away = if is_at_twin { back } else { out }
  scale = center_of_mark(tab, ".original").distance_to(center_of_mark(tab, ".twin"))
    / home.distance_to(twin)
  (there, drawn) = (chart.survey(away.to, 12.0), purple(tab))
  radius = number_in(tab, ".likeness", "r")
  for stone in on.stones_near(away.from, min(300.0 / scale, 11.0)) {
    pixels = on.outline(stone).map(spot => middle + (spot - away.from) * scale)
    expect has_shape(drawn, pixels) == not there.has(away.print(chart, stone))
  }

  // The circle is clear of differences, and the first is just outside its mark.
  first = spot_in(tab, ".first-difference", "cx", "cy")
  expect first.distance_to(middle).is_near(radius, 0.01)
  expect drawn.all(shape => shape.all(spot => spot.distance_to(middle) > radius - 0.1))
  expect drawn.any(shape => any turn in 0..20 {
    (first + Spot.toward(F64(turn) * 18.0)).is_inside(shape)
  })

  [paces, stones] = numbers_in(text_of(tab, "#verdict")) else panic("it has two figures")
  expect paces.is_near(radius / scale * 1.618034.powi(level), 0.05)
  expect stones == F64(on.stones_near(away.from, radius / scale).size)
}

// This address is beside a Star of level 10, so some of its twins are alike for a long way.
test "a likeness says “at least” just when it ran past 128 sides" {
  set_time_limit(120s)
  chart = Chart { on: ground }
  picked = ground.stones_near(read_address("C-63 D13").position(), 2.6)
  [few, many] = [2.115, 128.0].map(radius => chart.stones_near(chart.center(picked), radius).size)
    else panic("there are two circles")

  tab = open_plaza("/?at=C-63,D13")
  tab.set_reduced_motion(true)
  press(tab, "Twins")
  press(tab, "Pick one for me")
  figures = extents(tab).map(text => text.replace("alike for ", ""))
  expect figures.sorted()
    == List<Text>.filled(2, "2.1 paces") + List<Text>.filled(4, "at least 128 paces")

  long = figures.find("at least 128 paces") else panic("no likeness is long")
  press(tab, row(long + 1))
  expect tab.texts(css("#verdict")) == [
    "The two places match for at least 128 paces in every direction, which takes in {many.with_commas()} stones. The comparison stops there.",
  ]
  expect not tab.is_visible("First difference")
    and tab.count(css(".first-difference, .to-first-difference")) == 0
  expect tab.count(css(".differences .block")) > 0 and purple(tab).is_empty()

  short = figures.find("2.1 paces") else panic("no likeness is short")
  press(tab, row(short + 1))
  expect tab.texts(css("#verdict")) == [
    "The two places match for 2.1 paces in every direction, which takes in {few} stones. Then the likeness fails.",
  ]
  expect tab.is_visible("First difference") and tab.count(css(".first-difference")) == 1
}

test "a twin of a patch in pieces may differ at its middle, and the row and the trip say so" {
  set_time_limit(120s)
  tab = open_plaza()
  tab.set_reduced_motion(true)
  tap(tab, Spot { x: 250.0, y: 300.0 })
  tap(tab, Spot { x: 550.0, y: 330.0 })
  expect findings(tab).starts_with("1,781 twins within 25 paces.")
  expect extents(tab)[..3]
    == ["alike for 4.3 paces", "differs at its middle", "differs at its middle"]
  for number in [2, 3] {
    press(tab, row(number))
    expect tab.texts(css("h2, #verdict")) == [
      "At twin {number}",
      "Your patch matches stone for stone, but the pavement at its middle is laid differently.",
    ]
  }
}

test "the stones stay apart on a trip, until they're too small to see" {
  set_time_limit(120s)
  tab = open_with_patch()
  press(tab, "Go to twin 1")
  tab.type("Height", "2")
  expect tab.count(css(".paving")) == 1 and tab.count(css(".level-0")) == 1
  expect tab.is_visible("Laid differently")
  tab.type("Height", "6")
  expect tab.is_visible("Level 6") and tab.is_visible("Descend to see the rest")
  press(tab, "Back")
  expect tab.is_visible("On the ground")
}

// How many pixels the circle could grow by, and still be in the picture and above the controls.
fn room_to_spare(tab: BrowserTab) -> F64 {
  (picture, controls) = (tab.bounding_box(plaza), tab.bounding_box(css(".zoom-controls")))
  center = spot_in(tab, ".likeness", "cx", "cy")
  expect center.distance_to(Spot { x: picture.width, y: picture.height } / 2.0) < 0.01
  min(center.x, controls.y - picture.y - center.y) - number_in(tab, ".likeness", "r")
}

test "Whole circle shows all of a wide likeness from either end, and goes no higher than it may" {
  set_time_limit(120s)
  (width, height, level) = each((1168, 600, 0), (390, 844, 3))
  tab = open_with_patch(level)
  tab.resize(width, height)
  press(tab, row(6))
  for _ in 0..2 {
    expect room_to_spare(tab) < 0.0
    drag(tab, [(20.0, 20.0), (200.0, 100.0)])
    press(tab, "Whole circle")
    expect 10.0 <= room_to_spare(tab) < 0.618 * number_in(tab, ".likeness", "r")
    expect tab.count(css(".first-difference")) == 1 and tab.count(css(".to-first-difference")) == 0
    expect not tab.bounding_box(css(".first-difference"))
      .overlaps(tab.bounding_box(css(".zoom-controls")))
    expect not tab.is_visible("Comparing")
    press(tab, css("button", showing: "Compare from"))
  }
}

test "Whole circle comes no lower than the patch's level" {
  set_time_limit(120s)
  tab = open_with_patch()
  press(tab, row(1))
  tab.type("Height", each("-2", "9"))
  press(tab, "Whole circle")
  expect tab.value("Height") == "0" and is_over(tab, ".twin")
}

test "a trip among tiles is measured in paces on the ground" {
  set_time_limit(120s)
  tab = open_with_patch(level: 2)
  press(tab, "Go to twin 1")
  tile = marked(tab, ".twin")[0]
  pace = tile[0].distance_to(tile[1]) / 2.618
  distance = center_of_mark(tab, ".original").distance_to(middle) / pace
  radius = number_in(tab, ".likeness", "r") / pace
  for (figure, expected) in [
    (".twins strong", distance),
    (".extent", radius),
    ("#verdict", radius),
  ] {
    expect numbers_in(text_of(tab, figure))[0].is_near(expected, 0.1)
  }
}

test "turning to another tab in flight ends the trip, and keeps the patch" {
  set_time_limit(120s)
  tab = open_with_patch()
  tab.click("Go to twin 6")
  wait(800ms)
  press(tab, "Addresses")
  expect tab.is_visible("On the ground") and tab.count(css(".likeness, .tracing, .sign")) == 0
  tab.click("Twins")
  expect tab.count(css("#plaza .twin")) == 6
}

test "a trip to a twin that's out of sight beyond the edge says so" {
  set_time_limit(120s)
  tab = open_plaza("/?at=A399999999999,B123606797750")
  tab.set_reduced_motion(true)
  tab.click("Twins")
  drag(tab, [(20.0, 20.0), (780.0, 500.0)])
  press(tab, "Pick one for me")
  tab.click(row(5))
  expect tab.is_visible("At twin 5") and not is_in_picture(center_of_mark(tab, ".twin"))
  expect tab.is_visible(stopped_short)
}

test "in any corner of the plaza, a trip ends where it was going, or else says why not" {
  set_time_limit(120s)
  (level, way) = each((0, Spot { x: 1.0, y: 1.0 }), (24, Spot { x: -1.0, y: -1.0 }))
  on = levels[level]
  corner = Address { level, stone: on.stone_under(way * (1e12 / on.side() - 2.0)) }
  tab = open_plaza(link_to(corner.written()))
  tab.set_reduced_motion(true)
  tab.click("Twins")
  press(tab, "Pick one for me")
  var arrivals = List<Bool>()
  for twin_number in 1..=6 {
    for is_to_difference in [false, true] {
      tab.click(if is_to_difference { "First difference" } else { row(twin_number) })
      mark = if is_to_difference { ".first-difference" } else { ".likeness" }
      goal = spot_in(tab, mark, "cx", "cy")
      has_arrived = goal.distance_to(middle) < 0.01
      expect tab.is_visible(stopped_short) == not has_arrived
      arrivals.push(has_arrived)

      // The notice goes by itself.
      wait(6s)
    }
  }

  expect arrivals.has(true) and arrivals.has(false)
}

test "on a trip, Shift doesn't outline, and the zoom controls say that merging is held back" {
  set_time_limit(120s)
  tab = open_trip(1)
  before = center_of_mark(tab, ".twin")
  tab.key_down("shift")
  drag(tab, triangle)
  tab.key_up("shift")
  expect center_of_mark(tab, ".twin").distance_to(before + Spot { x: 60.0, y: 140.0 }) < 0.1
  expect tab.is_visible("At twin 1")
  tab.type("Height", "2")
  expect tab.texts(css("#level > *")) == ["Comparing", "Merging is held back"]
  press(tab, "Back")
  expect tab.is_visible("Your patch of 26 stones")
}
