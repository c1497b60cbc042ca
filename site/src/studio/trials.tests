// Neither a link nor a starter replaces the user's own design unless they say so.
import test_tabs { open_tab }
import ../views/helpers { NoGraphics, drawn, open_saved, open_three_seats, saved_code, shows_trial }
import ../views/turntable { Graphics }

with test_tabs, Graphics = NoGraphics {}

const three_seats = "left_arm seat seat seat right_arm"

test "turning a link's sofa, and reloading, doesn't lose the user's own" {
  tab = open_three_seats()
  tab.visit("/?sofa=0-oak-0-nokit-oat-lounger")
  for control in ["Room", "Turn right"] { tab.click(control) }
  tab.reload()
  expect drawn(open_tab("/")) == three_seats
  expect drawn(tab) == "lounger" and tab.address() == "/?sofa=1-oak-0-nokit-oat-lounger"
}

// Its joint can't be used, so the page would write this code differently.
const hairpin_code = "0-oak-3-kit-oat-left_arm-seat-corner-corner-seat-seat-right_arm"
const hairpin = "/?sofa={hairpin_code}"
const mirrored_hairpin = "left_arm seat seat corner corner seat right_arm"

test "a trial outlasts a reload, and can be dropped or kept, and either undone" {
  tab = open_three_seats()
  tab.visit(hairpin)
  tab.click("Mirror")
  tab.reload()
  expect drawn(tab) == mirrored_hairpin and shows_trial(tab) and drawn(open_tab("/")) == three_seats
  tab.click("Back to my sofa")
  expect drawn(tab) == three_seats and not shows_trial(tab) and tab.address() == "/"
  tab.press("ctrl+z")
  expect drawn(tab) == mirrored_hairpin and shows_trial(tab)
  tab.click("Keep this sofa")
  expect drawn(open_tab("/")) == mirrored_hairpin and not shows_trial(tab) and tab.address() == "/"
  tab.click("Undo")
  expect drawn(tab) == mirrored_hairpin and shows_trial(tab) and drawn(open_tab("/")) == three_seats
}

test "a trial goes on through Start from, and through a design that's just like the user's own" {
  tab = open_three_seats()
  tab.visit(hairpin)
  for control in ["Start from", "Loveseat"] { tab.click(control) }
  for _ in 0..2 { tab.press_in("Add seat at the right end", "enter") }
  expect drawn(tab) == "left_arm seat seat seat seat right_arm" and shows_trial(tab)
  expect drawn(open_tab("/")) == three_seats
}

test "a change to a trial doesn't even rewrite an old save" {
  tab = open_saved(hairpin_code, "/?sofa=0-oak-0-nokit-oat-lounger-seat")
  for control in ["Mirror", "Undo", "Redo"] { tab.click(control) }
  expect saved_code(tab) == hairpin_code
}

test "a link to the user's own design isn't a trial, and nor is any link if they have none" {
  tab = open_three_seats()
  tab.visit("/?sofa={saved_code(tab) else panic("it's saved")}")
  expect drawn(tab) == three_seats and not shows_trial(tab)
  expect not shows_trial(open_tab(hairpin, browser: "phone"))
}

test "Start from asks before it replaces the user's own design, but not a starter" {
  tab = open_three_seats()
  for control in ["Start from", "Horseshoe"] { tab.click(control) }
  expect tab.is_visible("Replace your sofa?")
  if each(false, true) { tab.press("escape") } else { tab.click("Cancel") }
  expect drawn(tab) == three_seats
  tab.reload()
  expect drawn(tab) == three_seats
  for control in ["Start from", "Horseshoe", "Replace it"] { tab.click(control) }
  expect drawn(tab) == "left_panel seat wedge wedge seat wedge wedge seat right_panel"
  expect drawn(open_tab("/")) == drawn(tab)
  for control in ["Start from", "Classic L"] { tab.click(control) }
  expect not tab.is_visible("Replace your sofa?")
  expect drawn(tab) == "left_arm seat seat corner seat seat seat right_arm"
}

test "the question is withdrawn when another tab saves something newer" {
  tab = open_three_seats()
  for control in ["Start from", "Horseshoe"] { tab.click(control) }
  open_tab("/").click("Panel at the left end")
  expect not tab.is_visible("Replace your sofa?")
  expect drawn(tab) == "left_panel seat seat seat right_arm"
}
