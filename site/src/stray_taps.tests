import test_tabs { BrowserTab, css, wait }
import ./reading { flick, has_shape, marked, open_plaza, paving, plaza, tap }
import ./rules/plain { middle_of }
import ./rules/spot { Spot }

with test_tabs

const bare_spot = Spot { x: 600.0, y: 300.0 }

// This changes whenever the pavement moves.
fn placement(tab: BrowserTab) -> Text {
  reading.attribute(tab, ".paving:first-of-type .block:first-of-type", "transform")
}

test "a tap that stops a slide leaves the patch alone, and the next one adds a stone" {
  set_time_limit(120s)
  tab = open_plaza()
  tab.click("Pick one for me")
  flick(tab)
  wait(100ms)
  stopped = placement(tab)
  tap(tab, bare_spot)
  wait(2s)
  expect placement(tab) == stopped and tab.is_visible("Your patch of 26 stones")
  expect tab.texts(css("#findings"))[0].starts_with("97 twins within 25 paces.")

  patch = marked(tab, ".original")
  touching = paving(tab, ".paving").filter(shape => shape.any(corner => has_shape(patch, [corner])))
  tap(tab, middle_of(touching.filter(shape => not has_shape(patch, shape))[0]))
  expect tab.is_visible("Your patch of 27 stones")
}

test "a tap that stops a slide collects nothing" {
  set_time_limit(120s)
  tab = open_plaza()
  tab.click(css("[role=tab]:nth-child(2)"))
  flick(tab)
  wait(100ms)
  tap(tab, bare_spot)
  expect tab.texts(css("#tally")) == ["0/13"]
}
