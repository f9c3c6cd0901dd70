import test_tabs { BrowserTab, css, wait }
import ./reading { drag, marked, open_plaza, tap }
import ./rules/plain { middle_of }
import ./rules/spot { Spot }

with test_tabs

const middle = Spot { x: 400.0, y: 300.0 }

fn open_with_patch() -> BrowserTab {
  tab = open_plaza()
  tab.click("Pick one for me")
  wait(100ms)
  tab
}

fn travel(tab: BrowserTab, control: Str) {
  tab.click(control)
  wait(3s)
}

fn center_of(tab: BrowserTab, mark: Str) -> Spot {
  middle_of(marked(tab, mark).map(shape => middle_of(shape)))
}

fn is_over(tab: BrowserTab, mark: Str) -> Bool { center_of(tab, mark).distance_to(middle) < 0.5 }

test "each sign is on the way to its twin" {
  tab = open_with_patch()
  picture = tab.bounding_box(reading.plaza)
  for number in 1..=6 {
    box = tab.bounding_box("Go to twin {number}")
    sign = Spot { x: box.x + box.width / 2.0 - picture.x, y: box.y + box.height / 2.0 }
    expect reading.is_in_picture(sign)
    expect (sign - middle).bearing()
      .is_near((center_of(tab, ".twin-{number}") - middle).bearing(), 0.5)
  }
}

test "a sign takes the visitor to its twin, and she can go to and fro, and come back" {
  tab = open_with_patch()
  way = center_of(tab, ".twin-5") - center_of(tab, ".original")
  travel(tab, "Go to twin 5")
  expect tab.is_visible("At twin 5") and is_over(tab, ".twin")
  expect (middle - center_of(tab, ".original")).bearing().is_near(way.bearing(), 0.1)
  travel(tab, "Compare from your patch")
  expect tab.is_visible("At your patch") and is_over(tab, ".original")
  travel(tab, "Go to the other end")
  expect is_over(tab, ".twin")
  travel(tab, "Back")
  expect is_over(tab, ".original") and tab.count(css("#plaza .twin")) == 6
}

test "a change of mind in flight goes to the second twin" {
  tab = open_with_patch()
  tab.click("Go to twin 5")
  wait(500ms)
  expect tab.count(css(".tracing")) == 1
  travel(tab, css(".twins li:nth-child(2) button"))
  expect tab.is_visible("At twin 2") and is_over(tab, ".twin") and tab.count(css(".tracing")) == 0
}

test "a stray tap on a trip leaves the patch alone" {
  tab = open_with_patch()
  size = marked(tab, ".original").size
  travel(tab, "Go to twin 1")
  tap(tab, middle)
  expect tab.is_visible("At twin 1") and marked(tab, ".original").size == size
}

test "a visitor who wanders off is shown the way back" {
  tab = open_with_patch()
  expect not tab.is_visible("Go to your patch")
  drag(tab, [(20.0, 20.0), (780.0, 500.0)])
  travel(tab, "Go to your patch")
  expect is_over(tab, ".original")
}
