// Twins of patches of tiles, which have to be made of the same stones too.
import test_tabs { BrowserTab, css }
import ./helpers/acting { album_tab, drag, press, row, tap }
import ./helpers/drawing { center_of_mark, has_shape, middle }
import ./helpers/halves { patch_in, paving_in, pixel_of }
import ./helpers/opening { open_plaza, open_twins_at }
import ./helpers/panel { add_to_patch, extents, facings, findings, ways }
import ./rules/address { read_address }
import ./rules/outlook { Side }
import ./rules/plain { middle_of }
import ./rules/spot { Spot }

with test_tabs

fn open_with_star(level: Int) -> BrowserTab {
  tab = open_plaza()
  for _ in 0..level { press(tab, "Rise") }
  for control in [album_tab(), "Find a Star", "Twins", "Outline a patch"] { press(tab, control) }

  circle = List.filled_by(12, step => middle + Spot.toward(30.0 * F64(step)) * 36.0)
  drag(tab, circle.map(spot => (spot.x, spot.y)))
  tab
}

// The step in pixels from one tile of level 3 to another, from that level's height.
fn step(from: Str, to: Str) -> Spot {
  (read_address(to).position() - read_address(from).position()) * (38.0 / 1.618034.powi(3))
}

// The stones of the ground that lie under a half's tiles, wholly or in part, and are in view.
fn stones_under(tab: BrowserTab, side: Side) -> List<List<Spot>> {
  tiles = patch_in(tab, side)
  paving_in(tab, side, 0).filter(stone => {
    center = middle_of(stone)
    center.x.abs() < 199.0
      and center.y.abs() < 299.0
      and tiles.any(tile => stone.any(corner => (center * 0.9 + corner * 0.1).is_inside(tile)))
  })
}

fn expect_same_stones_in_each_row(tab: BrowserTab, at_least: Int = 1) {
  for control in [row(1), "Side by side"] { press(tab, control) }
  for number in 1..=6 {
    press(tab, row(number))
    tab.type("Height", "0")
    (mine, twins) = (stones_under(tab, :original), stones_under(tab, :twin))
    expect mine.size >= at_least and twins.size == mine.size
    expect mine.all(stone => has_shape(twins, stone))
  }
}

test "a Star of tiles is a twin only of those Stars that have the same stones" {
  set_time_limit(120s)
  tab = open_with_star(4)
  expect tab.is_visible("Your patch of 5 tiles")
  expect findings(tab).starts_with("96 twins within 171 paces.")
  expect not ways(tab).has("29 paces southeast") and not extents(tab).has("alike for 6.9 paces")
  for index, way in ways(tab) {
    if way.starts_with("29 paces") { expect extents(tab)[index] == "alike for 10.5 paces" }
  }

  expect_same_stones_in_each_row(tab, at_least: 150)
}

test "a lone tile's twin is shown the way round in which its stones match" {
  set_time_limit(120s)
  tab = open_twins_at("A1 E0 L3")
  tap(tab, middle)
  expect findings(tab).starts_with("1,499 twins within 106 paces.")
  north = ways(tab).find("4 paces north") else panic("it's the nearest")
  center = center_of_mark(tab, ".twin-{north + 1}")
  expect center.distance_to(middle + step("A1 E0 L3", "D0 E0 L3")) < 0.2
  expect facings(tab)[north] is "Turned 72° left" | "Mirrored, then 144° left"
  if ways(tab).find("5.3 paces south") is some(south) {
    expect facings(tab)[south] is "Turned 36° left" | "Mirrored, then 108° left"
  }

  expect_same_stones_in_each_row(tab, at_least: 10)
}

test "two tiles have the same twins, whether the second is tapped or added from a split" {
  set_time_limit(120s)
  tab = open_twins_at("A1 E0 L3")
  tap(tab, middle)
  beside = step("A1 E0 L3", "A1 B1 L3")
  if each(false, true) {
    widest = extents(tab).find("alike for at least 542 paces") else panic("one row is")
    for control in [row(widest + 1), "Side by side"] { press(tab, control) }
    tab.type("Height", "3")
    tap(tab, pixel_of(tab, :original, beside))
    expect tab.has_text(css("#pair"), "A1 B1 L3 at your patch")
    for control in [add_to_patch, "Back"] { press(tab, control) }
  } else {
    tap(tab, middle + beside)
  }

  expect tab.is_visible("Your patch of 2 tiles")
  expect findings(tab).starts_with("927 twins within 106 paces.")
}

test "a Star on the ground is a twin of every other, whatever tiles it's under" {
  set_time_limit(120s)
  tab = open_with_star(0)
  expect tab.is_visible("Your patch of 5 stones")
  expect findings(tab).starts_with("133 twins within 25 paces.")
}

test "a likeness among tiles is measured in whole tiles" {
  set_time_limit(120s)
  tab = open_twins_at("A12 C-7 L3")
  press(tab, "Pick one for me")
  expect findings(tab).starts_with("167 twins within 106 paces.")
  expect (ways(tab)[0], facings(tab)[0], extents(tab)[0])
    == ("24.4 paces northeast", "Mirrored, then 72° left", "alike for 39.4 paces")
}
