// Addresses and their links.
import test_tabs { BrowserTab, css, wait }
import ./helpers/acting { drag, plaza, press, tap }
import ./helpers/drawing {
  has_shape, is_over, marked, middle, numbers_in, paving, shapes_in_blocks,
}
import ./helpers/opening { open_plaza }
import ./helpers/panel { text_of }
import ./rules/address { Address }
import ./rules/pavement { ground }
import ./rules/plain { middle_of }
import ./rules/spot { Spot }

with test_tabs

fn open_addresses() -> BrowserTab {
  tab = open_plaza()
  tab.set_reduced_motion(true)
  tab.click("Addresses")
  tab
}

fn go_to(tab: BrowserTab, written: Str) {
  tab.type("Go to an address", written)
  tab.click("Go")
}

test "a stone has the same address and neighbors after a long journey, and by its link" {
  set_time_limit(120s)
  tab = open_addresses()
  written = each("A12 C-7", "B-200000000000 D150000000001", "A3 E4 L9")
  go_to(tab, written)
  before = paving(tab, ".paving:first-of-type")
  tab.click("Somewhere far")
  expect tab.texts(css("#written")) != [written]
  go_to(tab, written)
  tap(tab, middle)
  expect tab.texts(css("#written")) == [written]

  tab.click("Link to this address")
  tab.reload()
  wait(100ms)
  expect tab.texts(css("#written")) == [written] and paving(tab, ".paving:first-of-type") == before
}

// Lanes are two and a half paces apart, so these cross about 100 paces north and 85 west.
test "the page says what an address is and where" {
  set_time_limit(120s)
  tab = open_addresses()
  go_to(tab, "b-20 a40")
  said = text_of(tab, "#whereabouts")
  expect said.starts_with("A thick stone, ") and said.ends_with(" paces northwest of the start.")
  expect numbers_in(said)[0].is_near(131.0, 2.0)
  expect tab.texts(css(".legend li")) == ["Lane A40", "Lane B-20"]
}

test "both lanes run through the stone, with their rungs in their own letter's direction" {
  set_time_limit(120s)
  tab = open_addresses()
  level = each(0, 7)
  go_to(tab, "A2 D5 L{level}")
  drawn = paving(tab, ".level-{level}")
  for index, bearing in [0.0, 216.0] {
    lane = shapes_in_blocks(tab, ".lanes", [".lane-{index}"])
    expect lane.size > 20 and has_shape(lane, marked(tab, ".addressed")[0])
    expect lane.all(shape => has_shape(drawn, shape))
    rung = Spot.toward(bearing)
    for shape in lane {
      expect shape.any(corner => has_shape([shape], [corner + rung * 38.0]))
      expect (middle_of(shape) - middle).dot(rung).abs() < 60.0
    }
  }
}

test "a bad address is explained and goes nowhere, until it's put right" {
  set_time_limit(120s)
  tab = open_addresses()
  go_to(tab, "A1 B1")
  go_to(tab, "A5 A6")
  expect tab.has_text(css("#advice"), "never cross") and tab.texts(css("#written")) == ["A1 B1"]
  go_to(tab, "A5 B6")
  expect not tab.screen().contains("never cross")
  expect open_plaza("/?at=nowhere").has_text(css("#advice"), "An address is two lanes")
}

test "a stone that's seen past the edge has an address, but no link that would be refused" {
  set_time_limit(120s)
  tab = open_addresses()
  go_to(tab, Address { level: 0, stone: ground.stone_under(Spot { x: 1e12 - 2.0 }) }.written())
  expect tab.is_visible("Link to this address")
  tap(tab, middle + Spot { x: 300.0 })
  go_to(tab, text_of(tab, "#written"))
  expect tab.has_text(css("#advice"), "can only take you a trillion paces")
  expect not tab.is_visible("Link to this address")
  expect tab.is_visible("It’s just beyond where this page can take you, so it has no link.")
}

test "the link brings the visitor back, even if the browser is already at it" {
  set_time_limit(120s)
  tab = open_addresses()
  go_to(tab, "A12 C-7")
  tab.click("Link to this address")
  drag(tab, [(700.0, 300.0), (100.0, 300.0)])
  expect not is_over(tab, ".addressed")
  tab.click("Link to this address")
  expect is_over(tab, ".addressed") and tab.texts(css("#written")) == ["A12 C-7"]
}

test "every control that leads to a stone does so each time, however the visitor has left it" {
  set_time_limit(120s)
  tab = open_plaza(each("/", "/?at=A12%20C-7"))
  tab.set_reduced_motion(true)
  tab.click("Addresses")
  go_to(tab, "A12 C-7")
  for control in ["Link to this address", "Go", "Back to the start"] {
    tab.click(control)
    written = tab.texts(css("#written"))
    for way in 0..3 {
      match way {
        0 => drag(tab, [(700.0, 300.0), (100.0, 300.0)])
        1 => tab.type("Height", "9")
        else => tab.press_in(plaza, "left")
      }

      tab.click(control)
      expect is_over(tab, ".addressed") and tab.value("Height") == "0"
      expect tab.texts(css("#written")) == written
    }
  }
}

test "a pasted address goes to its stone, whatever its spaces and dashes" {
  set_time_limit(120s)
  tab = open_addresses()
  for pasted in ["A12 C\u{2013}7", "A12C-7", "A12\tC-7", "A12\u{a0}C-7"] {
    tab.click("Back to the start")
    tab.type("Go to an address", "")
    tab.paste("Go to an address", pasted)
    tab.click("Go")
    expect tab.texts(css("#written, #whereabouts"))
      == ["A12 C-7", "A thin stone, 31.1 paces north of the start."]
    expect is_over(tab, ".addressed")
  }

  go_to(tab, "A12C-7L2")
  expect tab.texts(css("#written")) == ["A12 C-7 L2"]
  go_to(tab, "A1A2")
  expect tab.has_text(css("#advice"), "Lanes with the same letter never cross.")
  go_to(tab, "A12C")
  expect tab.texts(css("#advice")) == ["An address is two lanes from A to E, such as A12 C-7."]
}

test "a tile's place is given in paces, and Back to the start comes down to the ground" {
  set_time_limit(120s)
  tab = open_addresses()
  go_to(tab, "A12 C-7 L3")
  expect text_of(tab, "#whereabouts") == "A thin tile, 121 paces north of the start."
  press(tab, "Back to the start")
  expect tab.texts(css("#written, #whereabouts"))
    == ["B0 E0", "A thin stone, 0.3 paces southeast of the start."]
  expect tab.value("Height") == "0"
}
