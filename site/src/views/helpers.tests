import test_tabs { BrowserTab, css, open_tab }

pub fn open_with(starter: Str) -> BrowserTab {
  tab = open_tab("/")
  tab.click("Start from")
  tab.click(starter)
  tab
}

// The width and then the depth, as the plan gives them.
pub fn measurements(tab: BrowserTab) -> List<Text> { tab.texts(css(".ruler text")) }
