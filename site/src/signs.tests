import test_tabs { BrowserTab, css, wait }
import ./reading { open_plaza }

with test_tabs

fn open_with_patch(width: Int, height: Int) -> BrowserTab {
  tab = open_plaza()
  tab.set_reduced_motion(true)
  tab.resize(width, height)
  wait(100ms)
  tab.click("Pick one for me")
  wait(100ms)
  tab
}

fn expect_apart(tab: BrowserTab) {
  boxes = tab.bounding_boxes(css(".sign, .lift"))
  for index, box in boxes { expect not boxes[..index].any(other => other.overlaps(box)) }
}

test "from high up, the patch's sign is kept, and every row still leads to its twin" {
  set_time_limit(120s)
  tab = open_with_patch(1168, 600)
  tab.type("Height", "3")
  expect tab.count(css(".sign")) == 7
  for number in 1..=6 {
    tab.type("Height", "6")
    expect tab.is_visible("Go to your patch")
    expect_apart(tab)
    tab.click(css(".twins li:nth-child({number}) button"))
    expect tab.is_visible("At twin {number}")
    tab.click("Back")
    wait(1s)
  }
}

test "on a phone that's held sideways, all six signs are clear of each other and the controls" {
  set_time_limit(120s)
  tab = open_with_patch(1168, 600)
  tab.resize(667, 375)
  wait(100ms)
  expect tab.texts(css(".sign")) == ["1", "2", "3", "4", "5", "6"]
  expect_apart(tab)
}
