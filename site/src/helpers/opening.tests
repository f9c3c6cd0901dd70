// Helpers that open the page, and take it to where a test begins.
import test_tabs { BrowserTab, open_blank_tab, wait }
import ../rules/address { read_address }
import ../rules/pavement { ground }
import ../rules/plain { middle_of }
import ../rules/spot { Spot }
import ../rules/stone { Stone }
import ./acting { Pointer, album_tab, press, row }

// In this window, unless it's given another size, the picture is 800 by 600 pixels.
pub fn open_plaza(
  link: Str = "/",
  width: Int = 1168,
  height: Int = 600,
  pointer: Pointer = :mouse,
) -> BrowserTab {
  tab = open_blank_tab()
  tab.resize(width, height)
  if pointer == :finger { tab.add_touch_screen() }
  tab.visit(link)
  tab.set_frame_rate(10)
  wait(100ms)
  tab
}

pub fn link_to(address: Str) -> Text { "/?at={address.replace(" ", ",")}" }

// Opens Twins, with the picture at rest over an address, or over the start if that's empty.
pub fn open_twins_at(address: Str) -> BrowserTab {
  tab = open_plaza(if address.is_empty() { "/" } else { link_to(address) })
  wait(2s)
  press(tab, "Twins")
  tab
}

// The stones that Pick one for me takes on a fresh page, and any others by their addresses.
pub fn picked_stones(added: [Text] = []) -> List<Stone> {
  ground.stones_near(Spot {}, 2.6) + added.map(written => read_address(written).stone)
}

pub fn picked_center(added: [Text] = []) -> Spot {
  middle_of(picked_stones(added).map(stone => ground.center(stone)))
}

pub fn open_with_patch(level: Int = 0, width: Int = 1168, height: Int = 600) -> BrowserTab {
  tab = open_plaza(width: width, height: height)
  if level > 0 { tab.type("Height", "{level}") }
  tab.click("Pick one for me")
  wait(100ms)
  tab
}

pub fn open_trip(twin: Int, address: Str = "") -> BrowserTab {
  tab = open_twins_at(address)
  press(tab, "Pick one for me")
  press(tab, row(twin))
  tab
}

pub fn open_split(twin: Int, address: Str = "") -> BrowserTab {
  tab = open_trip(twin, address)
  press(tab, "Side by side")
  tab
}

pub fn open_split_at_ground(twin: Int) -> BrowserTab {
  tab = open_split(twin)
  tab.type("Height", "0")
  tab
}

// With no flights, a hint can be tapped at once.
pub fn open_album(link: Str = "/", width: Int = 1168, height: Int = 600) -> BrowserTab {
  tab = open_plaza(link, width, height)
  tab.set_reduced_motion(true)
  tab.click(album_tab())
  tab
}
