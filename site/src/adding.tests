// Add to my patch.
import test_tabs { BrowserTab, css, wait }
import ./helpers/acting { plaza, press, row, tap }
import ./helpers/drawing { attribute, has_shape, marked, middle, numbers_in, placement }
import ./helpers/halves {
  circle_in, compare_at, compared_in, expect_halves_mark, expect_in_step, is_split, patch_in,
  pixel_of,
}
import ./helpers/opening {
  open_plaza, open_split, open_split_at_ground, picked_center, picked_stones,
}
import ./helpers/panel {
  add_to_patch, bring_back, expect_patch, extents, facings, findings, text_of, ways,
}
import ./rules/address { read_address }
import ./rules/outlook { Side }
import ./rules/pavement { ground }
import ./rules/plain
import ./rules/spot { Spot }

with test_tabs

// Where each half's pavement is drawn.
fn placements(tab: BrowserTab) -> List<Text> {
  Side.all.flat_map(side => {
    half = "#half-{side.name}"
    [attribute(tab, "{half} .place", "transform"), placement(tab, within: half)].list()
  })
}

fn expect_first_rows(tab: BrowserTab) {
  expect ways(tab) == [
    "6.5 paces north", "7.9 paces south", "10.8 paces northeast", "15.9 paces south",
    "18.2 paces north", "17.9 paces southeast",
  ]
  expect extents(tab).map(text => numbers_in(text)[0]) == [4.3, 12.2, 9.1, 12.2, 70.4, 81.1]
}

fn open_with_one_added() -> BrowserTab {
  tab = open_split_at_ground(3)
  compare_at(tab, 103.0, 34.0)
  press(tab, add_to_patch)
  tab
}

test "an added stone joins both halves, and nothing moves or is renumbered" {
  set_time_limit(120s)
  tab = open_split_at_ground(3)
  pair = compare_at(tab, 103.0, 34.0)
  expect pair == "Same: thick A0 E-1 at your patch, thick D-5 E-1 at the twin."
  (placed, turns, before) = (placements(tab), facings(tab), patch_in(tab, :original))
  press(tab, add_to_patch)
  expect_halves_mark(tab, 27)
  expect placements(tab) == placed and tab.value("Height") == "0"
  expect tab.is_visible("Twin 3") and text_of(tab, "#pair") == pair
  expect tab.is_disabled(add_to_patch) and text_of(tab, "#refusal") == "It’s in your patch."
  expect text_of(tab, "#verdict").starts_with(
    "The two places match for 9.1 paces in every direction, which takes in 317 stones."
  )
  expect_first_rows(tab)
  expect facings(tab) == turns
  for side in Side.all {
    expect (before + [compared_in(tab, side)]).all(shape => has_shape(patch_in(tab, side), shape))

    (center, radius) = circle_in(tab, side, ".likeness")
    expect center.distance_to(expect_in_step(tab)) < 0.1 and center.length() > 3.0
    expect (radius / 38.0).is_near(9.1, 0.05)
    expect circle_in(tab, side, ".first-difference").0.distance_to(center).is_near(radius, 0.01)
  }

  for number in 1..=6 {
    paths = ["thick", "thin"].map(
      shape => attribute(tab, ".twins li:nth-child({number}) .stone-{shape}", "d")
    )
    expect paths.join("").bytes.count(byte => byte == 'M') == 27
  }

  // The sign to the center leads to the new one.
  press(tab, "First difference")
  press(tab, "Go to your patch")
  expect expect_in_step(tab).length() < 0.1
}

test "a second stone is added to every twin, and the list outlasts the trip" {
  set_time_limit(120s)
  tab = open_with_one_added()
  expect compare_at(tab, 69.0, -81.0) == "Same: thick B1 C0 at your patch, thick A5 B3 at the twin."
  press(tab, add_to_patch)
  expect ways(tab)[4] == "18.1 paces north"
  press(tab, row(5))
  expect_halves_mark(tab, 28)
  expect text_of(tab, "#verdict").starts_with("The two places match for 70.5 paces")
  press(tab, "Back")
  expect_patch(tab, "28 stones", 97)
  expect ways(tab)[2] == "10.8 paces northeast"
}

test "after the trip, a tap chooses the list afresh" {
  set_time_limit(120s)
  tab = open_with_one_added()
  press(tab, "Back")
  expect_patch(tab, "27 stones", 48)
  expect_first_rows(tab)
  pixel = middle + (ground.center(read_address("A0 E-1").stone) - picked_center(["A0 E-1"])) * 38.0
  tap(tab, pixel)
  expect_patch(tab, "26 stones", 97)
  expect ways(tab)[2] == "10.7 paces northeast"
  tap(tab, pixel)
  expect_patch(tab, "27 stones", 48)
  expect ways(tab)[5] == "18.2 paces north"
}

test "Add to my patch is missing without a pair, and is disabled in the patch or far from it" {
  set_time_limit(120s)
  tab = open_split(6)
  expect not tab.is_visible(add_to_patch)
  tab.press_in(plaza, "enter")
  expect tab.is_disabled(add_to_patch) and text_of(tab, "#refusal") == "It’s in your patch."
  press(tab, "First difference")
  expect compare_at(tab, -100.0, 0.0)
    == "Same: thick C-26 D12 at your patch, thick D12 E-33 at the twin."
  expect tab.is_disabled(add_to_patch)
    and text_of(tab, "#refusal") == "It’s too far from your patch."
  press(tab, "Back")
  expect_patch(tab, "26 stones", 97)
}

test "a tile is added from above its level" {
  set_time_limit(120s)
  tab = open_split(3, address: "A12 C-7 L3")
  tab.type("Height", "5")
  expect compare_at(tab, 31.0, 23.0)
    == "Same: thick C-6 D-10 L3 at your patch, thick D-9 E4 L3 at the twin."
  press(tab, add_to_patch)
  expect tab.value("Height") == "5" and ways(tab)[2] == "26 paces northwest"
  expect numbers_in(extents(tab)[2]) == [62.0]
  press(tab, "Back")
  expect_patch(tab, "27 tiles", 165)
}

test "a stone can't be added if the twin on show would differ there, or would overlap the patch" {
  set_time_limit(120s)
  tab = open_split_at_ground(1)
  expect compare_at(tab, -100.0, -160.0).starts_with("Laid differently: thin A2 C-2 at your patch")
  expect tab.is_disabled(add_to_patch)
    and text_of(tab, "#refusal") == "The two would no longer match."
  expect compare_at(tab, -62.0, 168.0).starts_with("Same: thin B-1 D2 at your patch")
  expect tab.is_disabled(add_to_patch)
  expect text_of(tab, "#refusal") == "Your patch and the twin would overlap."
  compare_at(tab, 60.0, -80.0)
  expect tab.is_enabled(add_to_patch) and text_of(tab, "#refusal") == ""
}

test "another twin that can't take the stone keeps only its number, until the list is chosen afresh" {
  set_time_limit(120s)
  tab = open_split_at_ground(3)
  (written, number) = each(("A2 C-2", 1), ("A-1 D2", 2))
  point = (ground.center(read_address(written).stone) - picked_center()) * 38.0
  expect compare_at(tab, point.x, point.y).starts_with("Same: thin {written} at your patch")
  var turns = facings(tab)
  _ = turns.remove(number - 1)
  press(tab, add_to_patch)
  expect tab.is_visible("Twin 3") and facings(tab) == turns
  expect tab.texts(css(".twins .numeral")) == ["1", "2", "3", "4", "5", "6"]
  expect text_of(tab, ".twins li:nth-child({number})").contains("No longer a twin")
  expect tab.count(css(".twins li:nth-child({number}) :is(button, svg, .extent)")) == 0

  press(tab, "Back")
  stones = picked_stones([written])
  expect_patch(tab, "27 stones", plain.distances_to_copies(ground, stones, 25.0).size)
  expect tab.count(css("#plaza .twin")) == 5 and tab.count(css("#plaza .twin-{number}")) == 0
  expect not tab.is_visible("Go to twin {number}")
  press(tab, "Go to twin 5")
  expect tab.is_visible("At twin 5") and marked(tab, ".twin").size == 27

  press(tab, "Search twice as far")
  expect_patch(tab, "27 stones", plain.distances_to_copies(ground, stones, 50.0).size)
  expect ways(tab).size == 6 and tab.count(css(".former")) == 0
}

test "a count that's under way gives way to another stone, a wider search or a cleared patch" {
  set_time_limit(120s)
  tab = open_split_at_ground(3)
  tab.set_reduced_motion(true)
  compare_at(tab, -100.0, -160.0)
  tab.click(add_to_patch)
  var stones = picked_stones(["A2 C-2"])
  match each(0..3) {
    0 => {
      tap(tab, pixel_of(tab, :original, Spot { x: 103.0, y: 34.0 }), pause: 0s)
      tab.click(add_to_patch)
      stones.push(read_address("A0 E-1").stone)
      press(tab, "Back")
      expect_patch(tab, "28 stones", plain.distances_to_copies(ground, stones, 25.0).size)
    }
    1 => {
      press(tab, "Search twice as far")
      expect_patch(tab, "27 stones", plain.distances_to_copies(ground, stones, 50.0).size)
    }
    else => {
      tab.click("Back")
      expect findings(tab) == "Searching…" and ways(tab).size == 5
      press(tab, "Clear the patch")
      expect tab.count(css(".twin, .twins")) == 0 and findings(tab) == ""
    }
  }
}

test "an added stone stops a flight where it is" {
  set_time_limit(120s)
  tab = open_split_at_ground(3)
  compare_at(tab, 103.0, 34.0)
  tab.click("First difference")
  wait(600ms)
  placed = placements(tab)
  press(tab, add_to_patch)
  expect placements(tab) == placed and expect_in_step(tab).length() > 20.0
  expect_halves_mark(tab, 27)
}

test "a trip withdraws the offer of a replaced patch, which would change this one" {
  set_time_limit(120s)
  tab = open_plaza()
  tab.click("Pick one for me")
  tab.type("Height", "1")
  tab.press_in(plaza, "enter")
  wait(1s)
  expect tab.is_visible(bring_back)
  press(tab, row(1))
  expect tab.is_visible("At twin 1") and not tab.is_visible(bring_back)
  press(tab, "Back")
  expect tab.is_visible("Your patch of 1 tile")
}

test "a split stays open, and can be left, when added stones take a center beyond the edge" {
  set_time_limit(480s)
  tab = open_split(2, address: "A399999999998 B123606797749")
  tab.type("Height", "3")

  // The twin is 0.7 paces from the edge, which is 72° right of up. A pace is 9 pixels.
  (outward, placed) = (Spot.toward(72.0), placements(tab))
  for pixels in [180.0, 165.0, 150.0, 135.0, 120.0] {
    compare_at(tab, outward.x * pixels, outward.y * pixels)
    if tab.is_enabled(add_to_patch) { press(tab, add_to_patch) }
  }

  expect expect_in_step(tab).dot(outward) > 9.0 and placements(tab) == placed
  expect is_split(tab) and not tab.has_text(css(".leaf"), "beyond the edge")
  press(tab, "One picture")
  expect tab.is_visible("At twin 2") and tab.is_disabled("Side by side")
  expect tab.has_text(css(".leaf"), "beyond the edge")
}
