import test_tabs { BrowserTab, css, open_tab }
import ./turntable { Graphics }

pub data NoGraphics {}

pub NoGraphics is Graphics {
  fn has_webgl(self) -> Bool { false }
}

pub fn open_with(starter: Str) -> BrowserTab {
  tab = open_tab("/")
  tab.click("Start from")
  tab.click(starter)
  tab
}

// The width and then the depth, as the plan gives them.
pub fn measurements(tab: BrowserTab) -> List<Text> { tab.texts(css(".ruler text")) }

// The kinds of the pieces that the plan draws, from left to right.
pub fn drawn(tab: BrowserTab) -> Text {
  List
    .filled_by(tab.count(css(".plan .piece")), at => {
      tab.attribute(css(".plan .piece:nth-child({at + 1}) .drawing"), "data-kind")
        else panic("a piece has a kind")
    })
    .join(" ")
}

pub fn ordered_parts(tab: BrowserTab) -> List<Text> {
  tab.click("Review order")
  rows = tab.texts(css(".order tbody tr"))
  tab.click("Close")
  rows
}

pub fn copied_link(tab: BrowserTab) -> Text {
  tab.click("Copy link")
  (_, some(query)) = (tab.copied() else "").cut('?') else panic("a link was copied")
  "/?{query}"
}

pub fn enter(tab: BrowserTab, field: Str, text: Str) {
  tab.type(field, text)
  tab.press("tab")
}

// It's 274 by 218 cm, and stands in the back left corner of its room.
pub const the_l = "/?sofa=6-oak-2-nokit-sage-left_arm-seat-corner-seat-recliner-right_arm"
pub const the_door = "-door-left-200-80"

pub fn open_the_l(obstacles: Str = "") -> BrowserTab {
  tab = open_tab("{the_l}-room-400-350-left-0-back-0{obstacles}")
  tab.click("Room")
  tab
}

// It's 282 by 235 cm with its recliners open.
pub const the_pair = "/?sofa=0-oak-0-nokit-ink-left_arm-recliner-wedge-recliner-right_arm"

pub fn listed_clashes(tab: BrowserTab) -> List<Text> { tab.texts(css(".verdict li")) }

// The walls and the gaps, as their fields give them.
pub fn gaps(tab: BrowserTab) -> Text {
  [tab.value("Side to side"), tab.value("Back to front")]
    .map(wall => if wall == "centered" {
      wall
    } else {
      "{wall} {tab.value("Gap in cm from the {wall} wall")}"
    })
    .join(", ")
}
