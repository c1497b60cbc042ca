// What the page's tests share. A constant for a sofa is a link, unless its name ends in `_code`.
import test_tabs { BrowserTab, css, open_blank_tab, open_tab }
import ./turntable { Graphics }

pub data NoGraphics {}

pub NoGraphics is Graphics {
  fn has_webgl(self) -> Bool { false }
}

pub fn open_with(starter: Str) -> BrowserTab {
  tab = open_tab("/")
  tab.click("Start from")
  tab.click(starter)
  tab
}

// It's a design of the user's own.
pub fn open_three_seats() -> BrowserTab {
  tab = open_with("Loveseat")
  tab.press_in("Add seat at the right end", "enter")
  tab
}

// Opens the address in a browser that has this code saved.
pub fn open_saved(code: Str, address: Str = "/") -> BrowserTab {
  tab = open_blank_tab()
  tab.store(:local, "design", code)
  tab.visit(address)
  tab
}

pub fn open_room(address: Str) -> BrowserTab {
  tab = open_tab(address)
  tab.click("Room")
  tab
}

pub fn saved_code(tab: BrowserTab) -> Text? { tab.stored(:local, "design") }

pub fn price(tab: BrowserTab) -> Text { tab.texts(css(".price strong")).join("") }

pub fn shows_trial(tab: BrowserTab) -> Bool {
  tab.has_text(css(".masthead"), "This is a trial, and it isn't saved.")
}

// What Build and the order warn of, and then the printed order. It leaves the page in Room.
pub fn warnings(tab: BrowserTab) -> List<Text> {
  for control in ["Build", "Review order"] { tab.press_in(control, "enter") }
  on_screen = tab.texts(css(".alert"))
  tab.set_printing(true)
  in_print = tab.texts(css(".order .alert"))
  tab.set_printing(false)
  for control in ["Close", "Room"] { tab.click(control) }
  on_screen + in_print
}

// The width and then the depth, as the plan gives them.
pub fn measurements(tab: BrowserTab) -> List<Text> { tab.texts(css(".ruler text")) }

// The kinds of the pieces that the plan draws, from left to right.
pub fn drawn(tab: BrowserTab) -> Text {
  List
    .filled_by(tab.count(css(".plan .piece")), at => {
      tab.attribute(css(".plan .piece:nth-child({at + 1}) .drawing"), "data-kind")
        else panic("a piece has a kind")
    })
    .join(" ")
}

pub fn ordered_parts(tab: BrowserTab) -> List<Text> {
  tab.click("Review order")
  rows = tab.texts(css(".order tbody tr"))
  tab.click("Close")
  rows
}

pub fn copied_link(tab: BrowserTab) -> Text {
  tab.click("Copy link")
  (_, some(query)) = (tab.copied() else "").cut('?') else panic("a link was copied")
  "/?{query}"
}

pub fn enter(tab: BrowserTab, field: Str, text: Str) {
  tab.type(field, text)
  tab.press("tab")
}

// It's 274 by 218 cm, and stands in the back left corner of its room.
pub const the_l = "/?sofa=6-oak-2-nokit-sage-left_arm-seat-corner-seat-recliner-right_arm"
pub const the_door = "-door-left-200-80"

pub fn open_the_l(obstacles: Str = "") -> BrowserTab {
  open_room("{the_l}-room-400-350-left-0-back-0{obstacles}")
}

// It's 348 by 96 cm.
pub const four_seats = "/?sofa=0-oak-2-nokit-oat-left_arm-seat-seat-seat-seat-right_arm"

// It's 282 by 235 cm with its recliners open.
pub const the_pair = "/?sofa=0-oak-0-nokit-ink-left_arm-recliner-wedge-recliner-right_arm"

pub fn listed_clashes(tab: BrowserTab) -> List<Text> { tab.texts(css(".verdict li")) }

// The walls and the gaps, as their fields give them.
pub fn gaps(tab: BrowserTab) -> Text {
  [tab.value("Side to side"), tab.value("Back to front")]
    .map(wall => if wall == "centered" {
      wall
    } else {
      "{wall} {tab.value("Gap in cm from the {wall} wall")}"
    })
    .join(", ")
}
