import test_tabs { BrowserTab, css, open_tab }
import ../views/helpers {
  NoGraphics, copied_link, enter, gaps, listed_clashes, open_saved, open_the_l, open_three_seats,
  open_with, saved_code, shows_trial, the_door, the_l, warnings,
}
import ../views/turntable { Graphics }

with test_tabs, Graphics = NoGraphics {}

// A link's design is saved once it has been changed.
fn save_the_l() -> BrowserTab {
  tab = open_the_l(the_door)
  for _ in 0..2 { tab.click("Mirror") }
  tab
}

const two_seats = "/?sofa=0-oak-0-nokit-oat-left_arm-seat-seat-right_arm"

test "a link gives a partner the same room, place and clash" {
  link = copied_link(save_the_l())
  expect link == "{the_l}-room-400-350-left-0-back-0{the_door}"
  partner = open_tab(link, browser: "phone")
  partner.click("Room")
  expect partner.value("Width in cm") == "400" and partner.value("Depth in cm") == "350"
  expect gaps(partner) == "left 0, back 0"
  expect listed_clashes(partner) == ["The left arm meets door A."]
}

test "a link without a room is tried in the user's room and place" {
  tab = save_the_l()
  tab.visit(two_seats)
  tab.click("Room")
  expect shows_trial(tab) and tab.has_text(css(".trial"), "replaces your own sofa.")
  expect tab.value("Width in cm") == "400" and gaps(tab) == "left 0, back 0"
  expect tab.is_visible("It fits.")
  tab.click("Remove door A")
  tab.reload()
  tab.click("Room")
  expect tab.count(css(".obstacles li")) == 0 and tab.has_text(css(".trial"), "your room too")
  tab.click("Back to my sofa")
  expect listed_clashes(tab) == ["The left arm meets door A."]
  tab.visit(the_l)
  expect not shows_trial(tab)
}

test "a starter in a room is the user's own, and a link's room replaces theirs only if it's kept" {
  tab = open_with("Loveseat")
  tab.click("Room")
  enter(tab, "Width in cm", "600")
  trial = open_the_l(the_door)
  expect trial.has_text(css(".trial"), "Keeping it replaces your own sofa, and your room too.")
  expect trial.value("Width in cm") == "400" and tab.value("Width in cm") == "600"
  trial.click("Keep this sofa")
  expect tab.value("Width in cm") == "400"
  trial.click("Undo")
  expect tab.value("Width in cm") == "600"
}

test "Start from keeps the room and the gaps, and asks only about a sofa of the user's own" {
  tab = save_the_l()
  for control in ["Start from", "Classic L", "Replace it"] { tab.click(control) }
  expect tab.value("Width in cm") == "400" and gaps(tab) == "left 0, back 0"
  expect listed_clashes(tab) == ["The left arm meets door A.", "Seat 1 meets door A."]
  for control in ["Start from", "Loveseat"] { tab.click(control) }
  expect tab.is_visible("It fits.") and gaps(tab) == "left 0, back 0"
}

test "a link without a room moves into the room that another tab saves" {
  own = if each(false, true) { open_three_seats() } else { open_with("Loveseat") }
  linked = open_tab(two_seats)
  own.click("Room")
  enter(own, "Width in cm", "600")
  linked.click("Keep this sofa")
  expect own.value("Width in cm") == "600" and own.has_text(css(".price"), "2 seats")
}

test "a size that was saved before designs had rooms is used by Room alone, until it's changed" {
  old_save = "0-oak-3-nokit-oat-left_arm{"-seat".repeat(7)}-right_arm"
  tab = open_saved(old_save)
  tab.store(:local, "room", `{"width":450,"depth":380}`)
  tab.reload()
  tab.click("Room")
  expect tab.value("Width in cm") == "450" and tab.value("Depth in cm") == "380"
  expect gaps(tab) == "centered, back 0" and tab.is_visible("It doesn't fit.")
  expect copied_link(tab) == "/?sofa={old_save}" and warnings(tab).is_empty()
  enter(tab, "Width in cm", "460")
  expect copied_link(tab) == "/?sofa={old_save}-room-460-380-centered-0-back-0"
  misfit = "This sofa doesn't fit the room. It meets the left wall and the right wall."
  expect warnings(tab) == [misfit, misfit, misfit]
  tab.click("Undo")
  expect warnings(tab).is_empty()
  expect tab.value("Width in cm") == "450" and saved_code(tab) == old_save
}
