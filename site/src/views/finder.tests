import test_tabs { BrowserTab, css }
import ./helpers {
  NoGraphics, enter, four_seats, gaps, listed_clashes, measurements, open_room, open_the_l,
  the_door,
}
import ./turntable { Graphics }

with test_tabs, Graphics = NoGraphics {}

fn find(tab: BrowserTab) -> Text {
  tab.click("Find a place")
  tab.texts(css(".finder p")).join("")
}

test "the L is moved past the door in one step, and then out from a radiator too" {
  tab = open_the_l(the_door)
  expect find(tab) == "It's now 90 cm from the left wall and 0 cm from the back wall."
  expect gaps(tab) == "left 90, back 0" and tab.is_visible("It fits.")
  for control in ["Undo", "Add an obstacle", "Radiator"] { tab.click(control) }
  enter(tab, "Width, radiator B", "120")
  enter(tab, "From left, radiator B", "200")
  expect listed_clashes(tab)
    == ["The left arm meets door A.", "Recliner 4 meets radiator B, only when open."]
  expect not tab.has_text(css(".finder"), "It's now")
  tab.click("Find a place")
  expect gaps(tab) == "left 90, back 15"
}

test "with no place nothing moves, and the page says whether Mirror would help" {
  tab = open_the_l(the_door)
  enter(tab, "Width in cm", "363")
  expect find(tab)
    == "There's no place for it, but there would be after Mirror. Other angles weren't tried."
  enter(tab, "Width in cm", "273")
  expect find(tab) == "There's no place for it, even after Mirror. Other angles weren't tried."
  expect gaps(tab) == "left 0, back 0"
  tab.click("Undo")
  expect tab.value("Width in cm") == "363"
}

test "a sofa that would fit along the other wall isn't turned, and the page says so" {
  tab = open_room("{four_seats}-room-300-500-centered-0-back-0")
  expect find(tab) == "There's no place for it, even after Mirror. Other angles weren't tried."
  expect gaps(tab) == "centered, back 0" and measurements(tab) == ["348 cm", "96 cm"]
  for _ in 0..2 { tab.click("Turn right") }
  expect tab.is_visible("It fits.")
}

test "a centered sofa that's halfway between two gaps gets the smaller, and Undo centers it again" {
  loveseat = "/?sofa=0-oak-0-nokit-oat-left_arm-seat-seat-right_arm"
  tab = open_room("{loveseat}-room-401-300-centered-0-front-0-door-front-150-80")
  expect tab.texts(css(".wall-gap")) == ["102 cm gap", "0 cm gap"]
  expect listed_clashes(tab) == ["Seat 1 meets door A.", "Seat 2 meets door A."]
  expect find(tab) == "It's now 102 cm from the left wall and 90 cm from the front wall."
  tab.click("Undo")
  expect gaps(tab) == "centered, front 0"
}

const bent = "7-oak-2-nokit-oat-left_arm-seat-wedge-seat-seat-right_arm"

test "a sofa with no place from its own walls is measured from another, in one step" {
  tab = open_room("/?sofa={bent}-room-350-182-left-0-back-0-cabinet-0-143-30-39")
  expect find(tab) == "It's now 0 cm from the right wall and 0 cm from the back wall."
  expect gaps(tab) == "right 0, back 0" and tab.is_visible("It fits.")
  tab.click("Undo")
  expect gaps(tab) == "left 0, back 0" and tab.is_visible("It doesn't fit.")
}

test "both walls are changed if that's what it takes" {
  sofa = "0-oak-2-nokit-oat-left_arm-seat-seat-wedge-seat-right_arm"
  tab = open_room("/?sofa={sofa}-room-350-182-right-5-front-7-cabinet-320-143-30-39")
  expect find(tab) == "It's now 0 cm from the left wall and 0 cm from the back wall."
  expect gaps(tab) == "left 0, back 0" and tab.is_visible("It fits.")
}

test "a place that only Centered gives is found, and counts in what's said about Mirror" {
  room = "210-225-left-0-back-0-cabinet-0-0-85-39-cabinet-0-155-4-70-cabinet-129-162-81-63"
  tab = open_room("/?sofa=5-oak-0-nokit-oat-left_arm-seat-corner-right_arm-room-{room}")
  expect find(tab)
    == "There's no place for it, but there would be after Mirror. Other angles weren't tried."
  tab.click("Mirror")
  expect find(tab) == "It's now centered between the side walls and 0 cm from the back wall."
  expect gaps(tab) == "centered, back 0" and tab.is_visible("It fits.")
}

test "a sofa that fits is left alone" {
  tab = open_room("/")
  expect find(tab) == "It already fits where it is."
  expect gaps(tab) == "centered, back 0" and tab.is_disabled("Undo")
}

test "the largest, fullest room is searched to its last row" {
  screens = List.filled_by(12, at => "-pillar-{230 * (12 - at)}-0-1-2904").join("")
  sofa = "0-oak-2-nokit-oat-left_arm{"-seat".repeat(20)}-right_arm"
  tab = open_room("/?sofa={sofa}-room-3000-3000-left-0-back-0{screens}")
  expect find(tab) == "It's now 0 cm from the left wall and 2904 cm from the back wall."
  enter(tab, "Depth in cm", "2999")
  expect find(tab) == "There's no place for it, even after Mirror. Other angles weren't tried."
}
