import test_tabs { BrowserTab, css, open_tab }
import ./helpers { NoGraphics, gaps, the_l }
import ./turntable { Graphics }

with test_tabs, Graphics = NoGraphics {}

fn open_narrow_room() -> BrowserTab {
  tab = open_tab("{the_l}-room-250-350-left-0-back-0")
  tab.click("Room")
  tab.type("Width in cm", "400")
  tab.press("enter")
  tab
}

test "Ctrl+Z in a field drops what's typed, and with nothing typed it undoes the last step" {
  tab = open_narrow_room()
  tab.press("ctrl+z")
  expect tab.value("Width in cm") == "250" and tab.is_visible("It's 24 cm too wide.")
  tab.press("ctrl+shift+z")
  expect tab.value("Width in cm") == "400" and tab.is_visible("It fits.")
  tab.type("Width in cm", "300")
  tab.press("ctrl+z")
  expect tab.value("Width in cm") == "400" and tab.is_focused("Width in cm")
  tab.press("tab")
  expect tab.is_visible("Wall to wall, there's 126 cm to spare across.")
}

// Returns where the finger is, in pixels from the plan's corner.
fn press_the_corner(tab: BrowserTab) -> (F64, F64) {
  (piece, plan) =
    (tab.bounding_box(css(".plan [data-kind=corner]")), tab.bounding_box(css(".plan")))
  (x, y) = (piece.x - plan.x + piece.width / 2.0, piece.y - plan.y + piece.height / 2.0)
  tab.finger_down(css(".plan"), x, y)
  (x, y)
}

test "a finger on the sofa enters what's typed, and goes on to drag it" {
  tab = open_narrow_room()
  tab.resize(360, 740)
  tab.type("Width in cm", "250")
  (x, y) = press_the_corner(tab)
  expect tab.is_visible("It's 24 cm too wide.") and tab.is_visible("It doesn't fit.")
  tab.finger_move(css(".plan"), x, y + 100.0)
  tab.finger_up()
  expect tab.value("Width in cm") == "250" and gaps(tab) == "left 0, front 0"
  tab.press("ctrl+z")
  expect tab.value("Width in cm") == "250" and gaps(tab) == "left 0, back 0"
}

test "a finger on the plan's margin refuses a bad entry as usual" {
  tab = open_narrow_room()
  tab.type("Width in cm", "25")
  tab.finger_down(css(".plan"), 20.0, 100.0)
  expect tab.has_text(css(".toast"), "The room's width must be a whole number from 100 to 3000 cm.")
  expect tab.value("Width in cm") == "400"
}
