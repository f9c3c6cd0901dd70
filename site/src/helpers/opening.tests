// Helpers that open the page, and take it to where a test begins.
import test_tabs { BrowserTab, open_blank_tab, wait }
import ./acting { press, row }

// The picture is 800 by 600 pixels.
pub fn open_plaza(address: Str = "/") -> BrowserTab {
  tab = open_blank_tab()
  tab.resize(1168, 600)
  tab.visit(address)
  tab.set_frame_rate(10)
  wait(100ms)
  tab
}

pub fn open_trip(twin: Int, address: Str = "") -> BrowserTab {
  tab = open_plaza(if address.is_empty() { "/" } else { "/?at={address.replace(" ", ",")}" })
  wait(2s)
  press(tab, "Twins")
  press(tab, "Pick one for me")
  press(tab, row(twin))
  tab
}

pub fn open_split(twin: Int, address: Str = "") -> BrowserTab {
  tab = open_trip(twin, address)
  press(tab, "Side by side")
  tab
}
