// The two halves of a split picture, and the ways into it and out of it.
import test_tabs { css, wait }
import ./helpers/acting { album_tab, drag, plaza, press, row, tap }
import ./helpers/drawing {
  center_of_mark, has_shape, middle, paving, point_of, shapes_in_blocks, tracing,
}
import ./helpers/halves {
  as_shown, center_in, circle_in, corner_of, drag_in, expect_in_step, expect_whole_circles,
  is_split, patch_in, paving_in, pixel_of, purple_in, size_of,
}
import ./helpers/opening { open_plaza, open_split, open_trip }
import ./helpers/panel { facings, stopped_short, text_of, ways }
import ./rules/outlook { Side }
import ./rules/plain { middle_of }
import ./rules/spot { Spot }

with test_tabs

fn is_in_half(point: Spot) -> Bool { point.x.abs() < 200.0 and point.y.abs() < 300.0 }

test "each half opens on its own patch, marks no other, and has all of a circle that can fit" {
  set_time_limit(120s)
  tab = open_split(1)
  for number in 1..=6 {
    press(tab, row(number))
    expect expect_in_step(tab).length() < 0.1 and tab.is_visible("Comparing")
    expect tab.count(css("#plaza :is(.original, .twin, .route, .tracing)")) == 2
    expect tab.count(css(".paving")) == 2 and tab.count(css(".level-0")) == 2
    (difference, _) = circle_in(tab, :original, ".first-difference")
    for side in Side.all {
      (center, radius) = circle_in(tab, side, ".likeness")
      expect center.length() < 0.01 and (radius < 200.0) == (number <= 4)
      expect circle_in(tab, side, ".first-difference").0.distance_to(difference) < 0.01
      expect size_of(tab, side) == Spot { x: 400.0, y: 600.0 }
    }
  }

  expect corner_of(tab, :original) == Spot {} and corner_of(tab, :twin) == Spot { x: 400.0 }
  expect not tab.is_visible("Side by side") and not tab.is_visible("Compare from your patch")
}

test "each half has its own place's stones, which are purple if unmatched, and else share a shade" {
  set_time_limit(120s)
  (number, level, address) = each((1, 0, ""), (2, 0, ""), (3, 3, "A12 C-7 L3"))
  tab = open_trip(number, address)
  facing = facings(tab)[number - 1]
  press(tab, "Side by side")
  press(tab, "First difference")
  drag_in(tab, :twin, Spot {}, Spot { x: 17.0, y: 24.0 })
  shaded = Side.all.map(side => List.filled_by(5, shade => {
    paths = [".stone-thick.shade-{shade}", ".stone-thin.shade-{shade}"]
    as_shown(tab, side, shapes_in_blocks(tab, "#half-{side.name} .level-{level}", paths))
  }))

  laid = shaded.map(shades => shades.flat_map(shapes => shapes))
  for index, side in Side.all {
    differing = purple_in(tab, side)
    expect differing.any(shape => shape.any(is_in_half))
    for shade in 0..5 {
      for shape in shaded[index][shade].filter(
        it => it.any(is_in_half) and is_in_half(middle_of(it))
      ) {
        is_matched = has_shape(laid[1 - index], shape)
        expect has_shape(differing, shape) == not is_matched
        expect has_shape(shaded[1 - index][shade], shape) == is_matched
      }
    }

    for column in -10..=10 {
      for line in -15..=15 {
        point = Spot { x: F64(column), y: F64(line) } * 19.99
        expect laid[index].count(shape => point.is_inside(shape)) == 1
      }
    }
  }

  // With north up again, the same stones are there, turned as the twin's row says.
  press(tab, "One picture")
  whole = paving(tab, ".level-{level}")
  tracing = tracing(facing, Spot {}, middle)
  for shape in laid[1].filter(it => middle_of(it).length() < 280.0 and it.any(is_in_half)) {
    expect has_shape(whole, shape.map(point => tracing.carry(point)))
  }
}

test "from high up, the twin's half has the larger tiles of its own place" {
  set_time_limit(120s)
  tab = open_split(2)
  tab.type("Height", "4")
  tiles = paving_in(tab, :twin, 4)
  expect tab.is_visible("Level 4") and tab.count(css(".level-0")) == 0
  press(tab, "One picture")
  whole = paving(tab, ".level-4")
  tracing = tracing("Mirrored, then 144° left", Spot {}, middle)
  for shape in tiles.filter(it => middle_of(it).length() < 200.0) {
    expect has_shape(whole, shape.map(point => tracing.carry(point)))
  }
}

test "a drag, an arrow, the wheel or a pinch in either half moves both, under the hand" {
  set_time_limit(120s)
  tab = open_split(2)
  for side in Side.all {
    press(tab, row(2))
    drag_in(tab, side, Spot {}, Spot { x: -250.0, y: 40.0 })
    expect expect_in_step(tab).distance_to(Spot { x: -250.0, y: 40.0 }) < 0.1
    tab.press_in(plaza, "left")
    center = expect_in_step(tab)
    expect center.distance_to(Spot { x: -230.0, y: 40.0 }) < 0.1

    // The wheel turns over Rise or over the level's name, which are in different halves.
    part = if side == :twin { "Rise".text() } else { css("#level") }
    radius = circle_in(tab, side, ".likeness").1
    pointer = point_of(tab, part) - Spot { x: 368.0 } - pixel_of(tab, side, Spot {})
    tab.scroll_by(part, 0.0, -50.0)
    growth = circle_in(tab, side, ".likeness").1 / radius
    expect growth > 1.05
    expect expect_in_step(tab).distance_to(pointer + (center - pointer) * growth) < 0.5

    (before, held) = (center_in(tab, side), pixel_of(tab, side, Spot { y: -100.0 }))
    tab.finger_down(plaza, held.x, held.y)
    tab.finger_down(plaza, held.x, held.y + 100.0, finger: 2)
    tab.finger_move(plaza, held.x, held.y + 150.0, finger: 2)
    wait(300ms)
    tab.finger_up(finger: 2)
    tab.finger_up()
    expect expect_in_step(tab).distance_to(before * 1.5 + Spot { y: 50.0 }) < 0.5
  }
}

test "One picture returns to the end that she came from, even after another row" {
  set_time_limit(120s)
  tab = open_trip(1)
  press(tab, "Compare from your patch")
  press(tab, "Side by side")
  press(tab, row(2))
  tab.type("Height", "1")
  drag_in(tab, :twin, Spot {}, Spot { x: 70.0, y: -30.0 })
  press(tab, "One picture")
  expect not is_split(tab) and tab.is_visible("At your patch") and tab.value("Height") == "1"
  expect center_of_mark(tab, ".original").distance_to(middle + Spot { x: 70.0, y: -30.0 }) < 0.1
  press(tab, "Compare from the twin")
  expect tab.is_visible("At twin 2")
}

test "Back or another tab ends the split with the trip" {
  set_time_limit(120s)
  tab = open_split(2)
  match each(0..3) {
    0 => press(tab, "Back")
    1 => press(tab, "Addresses")
    else => {
      press(tab, album_tab())
      expect tab.texts(css("#tally")) == ["0/13"]
    }
  }

  expect not is_split(tab) and tab.is_visible("On the ground")
  press(tab, "Twins")
  expect tab.count(css("#plaza .twin")) == 6 and tab.count(css(".likeness")) == 0
  press(tab, row(1))
  expect not is_split(tab) and center_of_mark(tab, ".twin").distance_to(middle) < 0.1
}

test "Whole circle shows a wide likeness in each half, clear of the controls" {
  set_time_limit(120s)
  tab = open_trip(6)
  for control in ["Whole circle", "Side by side"] { press(tab, control) }
  expect tab.is_visible("Comparing") and circle_in(tab, :twin, ".likeness").1 > 200.0
  press(tab, "Whole circle")
  expect_whole_circles(tab)
}

const cannot_split = "That’s beyond the edge, so the two can’t be shown side by side."

test "the halves stay in step at the edge, and a twin beyond it ends the split" {
  set_time_limit(120s)
  tab = open_split(2, address: "A399999999998 B123606797749")
  expect patch_in(tab, :original).size == 24 and not tab.is_visible(cannot_split)
  tab.type("Height", "0")
  drag_in(tab, :original, Spot {}, Spot { x: -150.0 })

  // The twin is 0.7 paces from the edge, and its north is 72° right of up.
  expect (expect_in_step(tab) / -38.0).dot(Spot.toward(72.0)).is_near(0.7, 0.05)
  tab.press_in(plaza, "enter")
  expect text_of(tab, "#pair").starts_with("Same")

  tab.click(row(6))
  wait(2s)
  expect not is_split(tab) and tab.is_visible("At twin 6") and tab.is_visible(stopped_short)
  expect tab.is_disabled("Side by side") and tab.is_visible(cannot_split)
  press(tab, row(2))
  expect not is_split(tab) and tab.is_enabled("Side by side") and not tab.is_visible(cannot_split)
}

test "in a split by the edge, a trip to the first difference arrives, or else says why not" {
  set_time_limit(120s)
  tab = open_split(2, address: "A399999999998 B123606797749")
  var arrivals = Set<Bool>()
  for number in 1..=5 {
    press(tab, row(number))
    if not is_split(tab) {
      if tab.is_disabled("Side by side") { continue }
      press(tab, "Side by side")
    }

    // Any earlier notice goes by itself.
    wait(6s)
    press(tab, "First difference")
    expect_in_step(tab)
    has_arrived = circle_in(tab, :twin, ".first-difference").0.length() < 0.1
    expect tab.is_visible(stopped_short) == not has_arrived
    arrivals.add(has_arrived)
  }

  expect arrivals.size == 2
}

test "a patch whose center is beyond the edge can't be split from a twin that's within it" {
  set_time_limit(120s)
  tab = open_plaza("/?at=A399999999998,B123606797749")
  tab.set_reduced_motion(true)
  press(tab, "Twins")
  drag(tab, [(400.0, 20.0), (400.0, 500.0)])
  tap(tab, Spot { x: 400.0, y: 250.0 })
  south =
    ways(tab).find_last_where(way => way.contains("south")) else panic("no twin is to the south")
  press(tab, row(south + 1))
  expect center_of_mark(tab, ".twin").distance_to(middle) < 0.1
    and not tab.is_visible(stopped_short)
  expect tab.is_disabled("Side by side") and tab.is_visible(cannot_split)
}

test "a button keeps the focus when the picture is split or joined" {
  set_time_limit(120s)
  tab = open_trip(1)
  tab.press_in("Side by side", "enter")
  expect is_split(tab) and tab.is_focused("One picture")
  for (control, afterward) in [
    ("One picture", "Side by side"),
    ("Whole circle", "Whole circle"),
    ("First difference", "First difference"),
    ("Back", "Back"),
  ] {
    tab.focus(control)
    tab.press("escape")
    expect not is_split(tab) and tab.is_focused(afterward)
    press(tab, "Side by side")
  }
}
