// A tap on moving pavement stops a slide, lets a flight go on, and does nothing else.
import test_tabs { BrowserTab, css, wait }
import ./helpers/acting { activity_tab, album_tab, flick, plaza, tap }
import ./helpers/drawing { has_shape, marked, paving, placement }
import ./helpers/opening { open_plaza }
import ./helpers/panel { findings }
import ./rules/plain { middle_of }
import ./rules/spot { Spot }

with test_tabs

const bare_spot = Spot { x: 600.0, y: 300.0 }

test "a tap that stops a slide leaves the patch alone, and the next one adds a stone" {
  set_time_limit(120s)
  tab = open_plaza()
  tab.click("Pick one for me")
  flick(tab)
  wait(100ms)
  stopped = placement(tab)
  tap(tab, bare_spot)
  wait(2s)
  expect placement(tab) == stopped and tab.is_visible("Your patch of 26 stones")
  expect findings(tab).starts_with("97 twins within 25 paces.")

  patch = marked(tab, ".original")
  touching = paving(tab, ".paving").filter(shape => shape.any(corner => has_shape(patch, [corner])))
  tap(tab, middle_of(touching.filter(shape => not has_shape(patch, shape))[0]))
  expect tab.is_visible("Your patch of 27 stones")
}

test "a tap that stops a slide collects nothing" {
  set_time_limit(120s)
  tab = open_plaza()
  tab.click(album_tab())
  flick(tab)
  wait(100ms)
  tap(tab, bare_spot)
  expect tab.texts(css("#tally")) == ["0/13"]
}

// A long press lasts until any slide or flight would be over.
type Touch = click | shift_click | finger | long_press | enter_key

fn touch(tab: BrowserTab, how: Touch) {
  match how {
    :click => tap(tab, bare_spot)
    :shift_click => {
      tab.key_down("shift")
      tap(tab, bare_spot)
      tab.key_up("shift")
    }
    :finger | :long_press => {
      tab.finger_down(plaza, bare_spot.x, bare_spot.y)
      if how == :long_press { wait(2s) }
      tab.finger_up()
    }
    :enter_key => tab.press_in(plaza, "enter")
  }
}

// The panel gives the patch, the album or the marked address.
fn panel(tab: BrowserTab) -> List<Text> { tab.texts(css(".leaf")) }

test "on every tab, a tap of any kind only stops a slide, and does nothing in flight" {
  set_time_limit(120s)
  tab = open_plaza()
  tab.click(activity_tab(each(1..=3)))
  before = panel(tab)
  for how in Touch.all {
    flick(tab)
    wait(100ms)
    stopped = placement(tab)
    touch(tab, how)
    wait(500ms)
    expect placement(tab) == stopped and panel(tab) == before

    tab.click("Descend")
    wait(300ms)
    touch(tab, how)
    wait(1s)
    expect tab.value("Height") == "-1" and panel(tab) == before
    tab.type("Height", "0")
  }

  tap(tab, bare_spot)
  expect panel(tab) != before
}
