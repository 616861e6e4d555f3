import test_tabs { BrowserTab, css, open_tab }

pub fn open_game() -> BrowserTab {
  tab = open_tab("/")
  tab.set_frame_rate(4)
  tab
}

pub fn score(tab: BrowserTab) -> Text { tab.texts(css(".score > *")).join(", ") }

// The letters of the bridges that are up.
pub fn raised(tab: BrowserTab) -> Text { tab.texts(css(".bridge.up")).join("") }
