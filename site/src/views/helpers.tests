import test_tabs { BrowserTab, css, open_tab }
import ./turntable { Graphics }

pub data NoGraphics {}

pub NoGraphics is Graphics {
  fn has_webgl(self) -> Bool { false }
}

pub fn open_with(starter: Str) -> BrowserTab {
  tab = open_tab("/")
  tab.click("Start from")
  tab.click(starter)
  tab
}

// The width and then the depth, as the plan gives them.
pub fn measurements(tab: BrowserTab) -> List<Text> { tab.texts(css(".ruler text")) }

// The kinds of the pieces that the plan draws, from left to right.
pub fn drawn(tab: BrowserTab) -> Text {
  List
    .filled_by(tab.count(css(".plan .piece")), at => {
      tab.attribute(css(".plan .piece:nth-child({at + 1}) .drawing"), "data-kind")
        else panic("a piece has a kind")
    })
    .join(" ")
}

pub fn ordered_parts(tab: BrowserTab) -> List<Text> {
  tab.click("Review order")
  rows = tab.texts(css(".order tbody tr"))
  tab.click("Close")
  rows
}
