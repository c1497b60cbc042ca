import test_tabs { css, open_tab }
import ../views/helpers { NoGraphics, copied_link, drawn, open_saved, open_with, ordered_parts }
import ../views/turntable { Graphics }

with test_tabs, Graphics = NoGraphics {}

test "the design is still there after a reload, and so is an Undo" {
  tab = open_with("Loveseat")
  tab.click("Add wedge at the right end")
  tab.click("Add seat at the right end")
  tab.click("Undo")
  tab.reload()
  expect drawn(tab) == "left_arm seat seat wedge right_arm"
}

test "a Redo is saved too" {
  tab = open_with("Loveseat")
  for control in ["Add wedge at the right end", "Undo", "Redo"] { tab.click(control) }
  tab.reload()
  expect drawn(tab) == "left_arm seat seat wedge right_arm"
}

test "a link gives a partner the same order" {
  tab = open_with("Serpentine")
  tab.click("Mirror")
  expect ordered_parts(open_tab(copied_link(tab), browser: "phone")) == ordered_parts(tab)
}

test "a link replaces a saved starter only once it's changed" {
  tab = open_with("Loveseat")
  tab.visit("/?sofa=0-oak-0-nokit-oat-lounger")
  tab.click("Open at the left end")
  expect drawn(tab) == "lounger"
  tab.visit("/")
  expect drawn(tab) == "left_arm seat seat right_arm"
  tab.visit("/?sofa=0-oak-0-nokit-oat-lounger")
  tab.click("Arm at the left end")
  expect tab.address() == "/" and drawn(open_tab("/")) == "left_arm lounger"
  for _ in 0..2 { tab.click("Undo") }
  expect drawn(tab) == "left_arm seat seat right_arm"
}

test "mirroring a symmetrical loveseat from a link changes nothing, so the saved design is kept" {
  tab = open_with("Classic L")
  tab.visit("/?sofa=0-oak-0-nokit-oat-left_arm-seat-seat-right_arm")
  tab.click("Mirror")
  tab.visit("/")
  expect drawn(tab) == "left_arm seat seat corner seat seat seat right_arm"
}

test "a damaged link or a damaged save is reported" {
  tab = open_saved("nonsense", "/?sofa=0-oak-0-nokit-oat-recliner-corner-recliner")
  expect tab.has_text(css(".toast"), "That link doesn't describe a sofa.")
  expect tab.has_text(css(".toast"), "Your saved sofa couldn't be read.")
  expect drawn(tab) == "left_arm lounger wedge seat recliner corner seat right_arm"
}

test "two tabs work on one design, and neither undoes the other's work" {
  first = open_with("Loveseat")
  second = open_tab("/")
  second.click("Add corner at the left end")
  expect first.is_disabled("Undo")
  first.click("Panel at the right end")
  expect drawn(first) == "left_arm corner seat seat right_panel" and drawn(second) == drawn(first)
}

test "comparing a link's design with the saved one, by Undo and Redo, keeps the saved one" {
  tab = open_with("Loveseat")
  tab.visit("/?sofa=0-oak-0-nokit-oat-lounger")
  for control in ["Undo", "Redo"] { tab.click(control) }
  expect drawn(tab) == "lounger"
  tab.visit("/")
  expect drawn(tab) == "left_arm seat seat right_arm"
}

test "undoing the only change to a link's design brings back the saved one" {
  tab = open_with("Loveseat")
  tab.visit("/?sofa=0-oak-0-nokit-oat-lounger")
  for control in ["Arm at the left end", "Undo"] { tab.click(control) }
  tab.visit("/")
  expect drawn(tab) == "left_arm seat seat right_arm"
}

test "a link's design stays on the page while another tab works on the saved one" {
  own = open_with("Loveseat")
  linked = open_tab("/?sofa=0-oak-0-nokit-oat-lounger")
  own.click("Panel at the left end")
  expect drawn(linked) == "lounger"
  linked.click("Undo")
  expect drawn(linked) == "left_panel seat seat right_arm"
}

test "the design and its Undo outlast a save that's erased or damaged from outside" {
  tab = open_with("Loveseat")
  tab.store(:local, "design", each(some("0-oak-0-nokit-oat-ottoman"), none))
  expect drawn(tab) == "left_arm seat seat right_arm" and tab.is_enabled("Undo")
}
