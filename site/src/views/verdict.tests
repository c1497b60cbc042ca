import test_tabs { css }
import ./helpers { NoGraphics, gaps, listed_clashes, open_the_l, the_door }
import ./turntable { Graphics }

with test_tabs, Graphics = NoGraphics {}

const warning = "This sofa doesn't fit the room. It meets the left wall."

test "a mirrored L grows from the right wall to the left one, and is ordered with a warning" {
  tab = open_the_l(the_door)
  tab.click("Mirror")
  for _ in 0..2 {
    expect gaps(tab) == "right 0, back 0" and tab.is_visible("It fits.")
    tab.click("Build")
    expect not tab.is_visible(warning)
    for control in ["Add seat at the left end", "Room"] { tab.click(control) }
  }

  expect tab.value("Wall of door A") == "left"
  expect listed_clashes(tab) == ["The left arm meets the left wall.", "Seat 1 meets the left wall."]
  tab.click("Build")
  expect tab.texts(css(".bench .misfit")) == [warning]
  for control in ["Review order", "Download"] { tab.click(control) }
  expect tab.texts(css(".total")) == ["Total $4,672"] and tab.downloads().size == 1
  for is_printing in [false, true] {
    tab.set_printing(is_printing)
    expect tab.is_visible(css(".order .misfit", text: warning))
  }
}

test "Split ignores the room" {
  tab = open_the_l("-table-0-0-400-350")
  tab.click("Split")
  expect tab.texts(css(".choices button")) == ["2 + 2"]
  expect tab.count(css(".misfit, .walls, .clashing")) == 0
}
