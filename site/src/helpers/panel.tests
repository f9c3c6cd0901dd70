// Helpers that read what the page says, and scroll the panel to it.
import test_tabs { BoundingBox, BrowserTab, css, wait }
import ../rules/spot { Spot }
import ./drawing { center_of_box }

pub const add_to_patch = "Add to my patch"
pub const bring_back = "Bring it back"
pub const stopped_short = "That’s beyond the edge, so this is as near as the page can take you."

pub fn text_of(tab: BrowserTab, selector: Str) -> Text { tab.texts(css(selector))[0] }

pub fn findings(tab: BrowserTab) -> Text { text_of(tab, "#findings") }

// These are the three columns of the list of twins.
pub fn ways(tab: BrowserTab) -> List<Text> { tab.texts(css(".twins strong")) }

pub fn facings(tab: BrowserTab) -> List<Text> { tab.texts(css(".twins strong + small")) }

pub fn extents(tab: BrowserTab) -> List<Text> { tab.texts(css(".twins .extent")) }

pub fn expect_patch(tab: BrowserTab, size: Str, twins: Int) {
  expect tab.is_visible("Your patch of {size}")
  expect findings(tab).starts_with("{twins} twins within ")
}

pub fn bottom_of(box: BoundingBox) -> F64 { box.y + box.height }

// Whether a box is all in the part of the panel that shows, to within a pixel.
pub fn shows(tab: BrowserTab, box: BoundingBox) -> Bool {
  (leaf, window) = (tab.bounding_box(css(".leaf")), tab.bounding_box(css(".app")))
  leaf.y - 1.0 < box.y and bottom_of(box) < min(bottom_of(leaf), bottom_of(window)) + 1.0
}

// Turns the wheel until what's at this height in the window is at the panel's foot, if it can be.
pub fn scroll_to(tab: BrowserTab, y: F64) {
  tab.scroll_by(css(".leaf"), 0.0, y - bottom_of(tab.bounding_box(css(".leaf"))))
  wait(100ms)
}

// Scrolls to a card's name, which is at its foot, and gives the middle of that.
pub fn reach_name(tab: BrowserTab, card: Str) -> Spot {
  scroll_to(tab, bottom_of(tab.bounding_box(card)))
  box = tab.bounding_box(card)
  name = BoundingBox { ..box, y: bottom_of(box) - 26.0, height: 22.0 }
  expect shows(tab, name) and not name.overlaps(tab.bounding_box(css("#sighting")))
  center_of_box(name)
}

pub fn shows_message(tab: BrowserTab, words: Str) -> Bool {
  tab.texts(css("#sighting")) == [words] and shows(tab, tab.bounding_box(css("#sighting")))
}
