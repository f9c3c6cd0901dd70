// The pair of stones that a tap compares in a split.
import test_tabs { BrowserTab, css, wait }
import ./helpers/acting { album_tab, flick, plaza, press, row, tap }
import ./helpers/drawing { has_shape }
import ./helpers/halves {
  circle_in, compare_at, compared_in, drag_in, expect_in_step, is_split, patch_in, purple_in,
}
import ./helpers/opening { open_plaza, open_split }
import ./helpers/panel { findings, text_of, ways }
import ./rules/address { read_address }
import ./rules/outlook { Side }
import ./rules/patch { Patch }
import ./rules/pavement { ground }
import ./rules/spot { Spot }
import ./rules/twins { Search }

with test_tabs

const no_pair = "Tap a stone in either half to compare the two."

// Taps in each half, which has to say the same, and outline the stones under the point.
fn compare_in_both(tab: BrowserTab, x: F64, y: F64) -> Text {
  var answers = List<Text>()
  for side in Side.all {
    compare_at(tab, 120.0, 120.0, side)
    answers.push(compare_at(tab, x, y, side))
    expect Side.all.all(it => Spot { x, y }.is_inside(compared_in(tab, it)))
  }

  expect answers[0] == answers[1]
  expect has_shape([compared_in(tab, :original)], compared_in(tab, :twin))
    == answers[0].starts_with("Same")
  answers[0]
}

fn enter(tab: BrowserTab) -> Text {
  tab.press_in(plaza, "enter")
  text_of(tab, "#pair")
}

fn expect_no_pair(tab: BrowserTab) {
  expect text_of(tab, "#pair") == no_pair and tab.count(css(".compared")) == 0
}

test "a tap in either half compares the stones there, and leaves the patch alone" {
  set_time_limit(120s)
  tab = open_split(1)
  tab.type("Height", "0")
  expect_no_pair(tab)
  expect compare_in_both(tab, 60.0, -80.0)
    == "Same: thick B1 C0 at your patch, thick D-2 E2 at the twin."
  expect compare_in_both(tab, -100.0, -160.0)
    == "Laid differently: thin A2 C-2 at your patch, thick B-2 C-4 at the twin."
  for side in Side.all {
    expect has_shape(purple_in(tab, side), compared_in(tab, side))
  }

  expect compare_in_both(tab, -150.0, -150.0)
    == "Laid differently: thick C-2 D0 at your patch, thick D0 E4 at the twin."
  press(tab, "Back")
  expect tab.is_visible("Your patch of 26 stones") and tab.count(css(".compared, #pair")) == 0
  expect findings(tab).starts_with("97 twins within 25 paces.")
}

test "a pair stays through any move, until another twin or the end of the split" {
  set_time_limit(120s)
  tab = open_split(1)
  pair = compare_in_both(tab, -150.0, -150.0)
  for control in ["Rise", "First difference", "Whole circle", row(1)] {
    press(tab, control)
    expect text_of(tab, "#pair") == pair and tab.count(css(".compared")) == 2
  }

  press(tab, row(2))
  expect is_split(tab) and tab.is_visible("Twin 2")
  expect_no_pair(tab)
  tab.type("Height", "0")
  drag_in(tab, :twin, Spot {}, Spot { x: 150.0, y: 150.0 })
  expect expect_in_step(tab).distance_to(Spot { x: 150.0, y: 150.0 }) < 0.1
  expect enter(tab) == "Same: thick C-2 D0 at your patch, thick A-3 B-4 at the twin."

  press(tab, "One picture")
  expect tab.is_visible("At twin 2") and tab.value("Height") == "0"
  press(tab, "Addresses")
  tab.press_in(plaza, "enter")
  expect tab.texts(css("#written")) == ["A-3 B-4"]
}

test "a new split has no pair" {
  set_time_limit(120s)
  tab = open_split(1)
  expect enter(tab) != no_pair
  for control in ["One picture", "Side by side"] { press(tab, control) }
  expect_no_pair(tab)
}

test "at the first difference of a wide likeness, stones differ, and match again beyond it" {
  set_time_limit(120s)
  tab = open_split(6)
  press(tab, "First difference")
  expect Side.all.all(side => circle_in(tab, side, ".first-difference").0.length() < 0.01)
  expect tab.value("Height") == "0"
  expect tab.is_visible("Go to your patch") and tab.is_visible("Go to twin 6")
  expect compare_in_both(tab, -25.0, 0.0)
    == "Laid differently: thick B-27 C-26 at your patch, thin A-31 C40 at the twin."
  expect compare_in_both(tab, -100.0, 0.0)
    == "Same: thick C-26 D12 at your patch, thick D12 E-33 at the twin."
}

test "a pair is two tiles of the patch's level, from any height" {
  set_time_limit(120s)
  tab = open_split(3, address: "A12 C-7 L3")
  expect ways(tab)[2] == "25.6 paces northwest"
  tab.type("Height", "3")
  expect compare_in_both(tab, 80.0, 60.0)
    == "Same: thick C-6 D-10 L3 at your patch, thick D-9 E4 L3 at the twin."
  central = enter(tab)
  tab.type("Height", "0")
  expect compare_in_both(tab, 60.0, -80.0)
    == "Same: thick B7 C-7 L3 at your patch, thick C-9 D-10 L3 at the twin."
  tab.type("Height", "9")
  expect enter(tab) == central
}

test "at the corner where a star's five stones meet, one of them is paired with one of the twin's" {
  set_time_limit(120s)
  star = ["A0 B0", "A0 E0", "B0 C1", "C1 D1", "D1 E0"].map(written => read_address(written).stone)
  listed = Search(Patch.of(ground, star) else panic("it has stones"), 25.0).listed
  tab = open_plaza()
  for (x, y) in [(425.0, 331.0), (389.0, 331.0), (437.0, 366.0), (407.0, 387.0), (378.0, 366.0)] {
    tap(tab, Spot { x, y })
  }

  expect findings(tab).starts_with("133 twins")
  press(tab, row(1))
  press(tab, "Side by side")
  for number in 1..=6 {
    press(tab, row(number))
    words = enter(tab).split(' ').list()
    expect words[0] == "Same:" and star.has(read_address("{words[2]} {words[3]}").stone)
    expect listed[number - 1].patch.stones.has(read_address("{words[8]} {words[9]}").stone)
    for side in Side.all {
      expect has_shape(patch_in(tab, side), compared_in(tab, side))
    }
  }
}

test "a tap stops both halves' slide and marks nothing, and Escape leaves at the end she came from" {
  set_time_limit(120s)
  tab = open_split(2)
  flick(tab)
  wait(100ms)
  stopped = expect_in_step(tab)
  tap(tab, Spot { x: 600.0, y: 100.0 })
  wait(2s)
  expect stopped.x < -75.0 and expect_in_step(tab) == stopped
  expect_no_pair(tab)

  // Nor does a tap or Enter mark anything in flight.
  tab.click("Whole circle")
  wait(300ms)
  tap(tab, Spot { x: 600.0, y: 100.0 })
  expect enter(tab) == no_pair
  wait(2s)
  expect expect_in_step(tab).length() < 0.1

  tab.press("escape")
  expect tab.is_visible("At twin 2")
  for control in ["Compare from your patch", "Side by side"] { press(tab, control) }
  tab.press("escape")
  expect tab.is_visible("At your patch") and not is_split(tab)
  for control in ["Side by side", album_tab(), "Twins"] { press(tab, control) }
  expect not is_split(tab) and tab.texts(css("#tally")) == ["0/13"]
}
