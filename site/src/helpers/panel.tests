// Helpers that read what the page says.
import test_tabs { BrowserTab, css }

pub const bring_back = "Bring it back"
pub const stopped_short = "That’s beyond the edge, so this is as near as the page can take you."

pub fn text_of(tab: BrowserTab, selector: Str) -> Text { tab.texts(css(selector))[0] }

pub fn findings(tab: BrowserTab) -> Text { text_of(tab, "#findings") }

// These are the three columns of the list of twins.
pub fn ways(tab: BrowserTab) -> List<Text> { tab.texts(css(".twins strong")) }

pub fn facings(tab: BrowserTab) -> List<Text> { tab.texts(css(".twins strong + small")) }

pub fn extents(tab: BrowserTab) -> List<Text> { tab.texts(css(".twins .extent")) }
