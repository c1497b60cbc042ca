import test_tabs { css, open_tab, role, wait }
import ./helpers { NoGraphics, drawn, measurements, open_with, price }
import ./turntable { Graphics }

with test_tabs, Graphics = NoGraphics {}

test "a piece in the middle is swapped, and then removed" {
  tab = open_with("Classic L")
  tab.click("3 Corner")
  tab.click("Change to recliner")
  expect measurements(tab) == ["504 cm", "180 cm"]
  tab.click("1 Seat")
  tab.click("Remove")
  expect tab.texts(css(".chain li"))
    == ["Left arm", "1 Seat", "2 Recliner", "3 Seat", "4 Seat", "5 Seat", "Right arm"]
}

test "Home cinema takes a recliner on each side of both wedges, and splits at every joint" {
  tab = open_with("Home cinema")
  for control in ["2 Seat", "Change to recliner", "7 Seat", "Change to recliner"] {
    tab.click(control)
  }

  expect measurements(tab) == ["633 cm", "292 cm"]
  expect price(tab) == "$9,624"
  tab.click("Split")
  expect tab.texts(css(".choices button")) == ["2 + 6", "3 + 5", "4 + 4", "5 + 3", "6 + 2"]
  tab.click("Order the two arms now, for $538")
  expect price(tab) == "$10,162"
}

test "the seat between a recliner and a wedge is removed, and Undo puts it back" {
  tab = open_with("Home cinema")
  for control in ["2 Seat", "Remove"] { tab.click(control) }
  expect measurements(tab) == ["573 cm", "289 cm"]
  expect price(tab) == "$7,846"
  tab.click("Undo")
  expect measurements(tab) == ["627 cm", "289 cm"]
  expect price(tab) == "$8,504"
}

test "the last seat can't be removed" {
  tab = open_with("A single seat")
  tab.click("1 Seat")
  tab.click("Remove")
  expect tab.has_text(css(".toast"), "A sofa needs at least one seat.")
  expect drawn(tab) == "seat"
}

test "a refused change is shown for a while, and then the plan goes back to the sofa" {
  tab = open_tab("/?sofa=0-oak-2-nokit-ink-left_arm-recliner-seat-corner-recliner-right_arm")
  tab.click("2 Seat")
  tab.click("Remove")
  expect tab.count(css(".overlapping")) == 2 and tab.count(css(".seat-number")) == 3
  wait(5s)
  expect tab.count(css(".overlapping, .clashing")) == 0 and tab.count(css(".seat-number")) == 4
}

test "a piece that's picked in the plan gets an accent, until the whole sofa is covered again" {
  tab = open_with("Classic L")
  tab.click(css(".plan [data-kind=corner]"))
  tab.click("Cover")
  tab.click("Ochre velvet")
  expect tab.attribute(css(".plan [data-fabric=ochre]"), "data-kind") == "corner"
  tab.click("Covers and legs")
  expect tab.texts(css(".swatch[aria-pressed=true]")) == ["Walnut"]
  tab.click("Ink velvet")
  tab.click("Brass")
  expect tab.count(css(".plan [data-fabric=ink]")) == 8
  expect tab.texts(css(".swatch[aria-pressed=true]")) == ["Ink velvet", "Brass"]
}

test "the chain shows which connector is bare" {
  tab = open_with("Loveseat")
  tab.click("Open at the right end")
  expect tab.name_of(css(".chain .bare")) == "bare hook"
  tab.click("Mirror")
  expect tab.name_of(css(".chain .bare")) == "bare pin"
}

test "a piece's menu closes when Undo takes that piece away" {
  tab = open_with("Loveseat")
  tab.click("Add lounger at the left end")
  tab.click("1 Lounger")
  expect tab.is_visible("Remove")
  tab.press("ctrl+z")
  expect not tab.is_visible("Remove")
}

type Interruption = undo | redo | other_tab

test "however the sofa changes under an open menu, that closes, and the keyboard keeps its place" {
  tab = open_with("Loveseat")
  for control in ["Add lounger at the left end", "Add recliner at the left end", "Undo"] {
    tab.click(control)
  }

  tab.click("1 Lounger")
  if each(false, true) { tab.click("Cover") }
  expect tab.is_visible(role(:menu))
  match Interruption.all[each(0..Interruption.all.size)] {
    :undo => tab.press("ctrl+z")
    :redo => tab.press("ctrl+shift+z")
    :other_tab => tab.store(:local, "design", "0-oak-0-nokit-oat-seat-corner")
  }

  expect not tab.is_visible(role(:menu))
  expect tab.is_focused(css("#piece-1"))
}
