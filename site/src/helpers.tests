import test_tabs { BrowserTab, css, open_blank_tab }

// Four frames a second keep a long wait quick.
pub fn open_page(browser: Str = "tab") -> BrowserTab {
  tab = open_blank_tab(browser: browser)
  tab.set_frame_rate(4)
  tab.visit("/")
  tab
}

pub fn text_of(tab: BrowserTab, selector: Str) -> Text { tab.texts(css(selector)).join("|") }

pub fn day(tab: BrowserTab) -> Int {
  text_of(tab, ".day").strip_prefix("Day ")?.to_int() else panic("the day isn't shown")
}
