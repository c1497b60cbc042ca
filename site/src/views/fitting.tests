import test_tabs { css }
import ./helpers {
  NoGraphics, enter, gaps, listed_clashes, measurements, open_room, open_the_l, open_with,
  saved_code, the_door, the_l, the_pair,
}
import ./turntable { Graphics }

with test_tabs, Graphics = NoGraphics {}

test "a sofa that's too wide fits once it's turned" {
  tab = open_with("Classic L")
  tab.click("Room")
  enter(tab, "Width in cm", "270")
  expect tab.texts(css(".verdict :is(h2, li, p)")) == [
    "It doesn't fit.",
    "The left arm meets the left wall.",
    "Seat 1 meets the left wall.",
    "Seat 2 meets the left wall.",
    "Corner 3 meets the left wall.",
    "Seat 6 meets the right wall.",
    "The right arm meets the right wall.",
    "It's 76 cm too wide.",
    "Wall to wall, there's 130 cm to spare from front to back.",
  ]
  expect tab.attribute(css(".walls"), "width") == "270" and tab.count(css(".wall.met")) == 2
  for _ in 0..2 { tab.click("Turn right") }
  expect measurements(tab) == ["270 cm", "346 cm"] and tab.count(css(".wall.met")) == 0
  expect tab.texts(css(".verdict")) == [
    "It fits. Check that you can walk to the seats. Wall to wall, there's 0 cm to spare across. Wall to wall, there's 54 cm to spare from front to back.",
  ]
}

test "a closed recliner still needs room to open" {
  tab = open_with("Loveseat")
  tab.click("Add recliner at the left end")
  tab.click("Recliners open")
  tab.click("Room")
  enter(tab, "Depth in cm", "179")
  expect tab.is_visible("It's 1 cm too deep.")
}

test "an entry that isn't a length leaves the room as it was, even after a reload" {
  tab = open_with("Loveseat")
  tab.click("Room")
  for text in ["300", "4.5", "", "12"] { enter(tab, "Width in cm", text) }
  expect tab.is_visible("Wall to wall, there's 104 cm to spare across.")
  tab.reload()
  tab.click("Room")
  expect tab.value("Width in cm") == "300"
}

test "Turn right goes clockwise, and Turn left goes back" {
  tab = open_with("Loveseat")
  tab.click("Room")
  for control in ["Turn right", "Turn right", "Turn left"] { tab.click(control) }
  expect tab.attribute(css(".plan [data-kind=left_arm]"), "transform")
    == "translate(0.0 0.0) rotate(45)"
}

test "when a length is turned down, the page says which lengths it takes" {
  tab = open_with("Loveseat")
  tab.click("Room")
  (field, text) = each(("Width in cm", "250.5"), ("Width in cm", "3001"), ("Depth in cm", "99"))
  enter(tab, field, text)
  expect tab.has_text(css("body"), "from 100 to 3000 cm")
}

test "typed walls and gaps place the sofa, and are saved and undone with it" {
  tab = open_room(the_l)
  expect gaps(tab) == "centered, back 0"
  tab.type("Side to side", "Right wall")
  enter(tab, "Gap in cm from the right wall", "246")
  tab.type("Back to front", "Front wall")
  enter(tab, "Gap in cm from the front wall", "183")
  expect listed_clashes(tab) == ["Recliner 4 meets the back wall, only when open."]
  tab.type("Side to side", "Centered")
  expect gaps(tab) == "centered, front 183"
  tab.click("Undo")
  tab.reload()
  for control in ["Room", "Turn right"] { tab.click(control) }
  expect gaps(tab) == "right 246, front 183"
}

test "a footrest meets a table only when open, whether recliners are shown open or shut" {
  expect open_the_l("-table-110-180-100-60").is_visible("It fits.")
  tab = open_the_l("-table-110-179-100-60")
  for _ in 0..2 {
    expect listed_clashes(tab) == ["Recliner 4 meets table A, only when open."]
    tab.click("Recliners open")
  }
}

test "the pair is turned all the way round" {
  tab = open_room(the_pair)
  for turns in 1..=8 {
    tab.click("Turn right")
    expect saved_code(tab)
      == "{turns % 8}-oak-0-nokit-ink-left_arm-recliner-wedge-recliner-right_arm"
    if turns == 1 { expect measurements(tab) == ["235 cm", "282 cm"] }
  }
}

test "the pair fits a room of just its size, and no narrower one" {
  tab = open_room("{the_pair}-room-282-235-left-0-back-0")
  expect tab.texts(css(".verdict :is(h2, li, p)")) == [
    "It fits.",
    "Check that you can walk to the seats.",
    "Wall to wall, there's 0 cm to spare across.",
    "Wall to wall, there's 0 cm to spare from front to back.",
  ]
  enter(tab, "Width in cm", "281")
  expect listed_clashes(tab) == ["Recliner 3 meets the right wall, only when open."]
  expect tab.is_visible("It's 1 cm too wide.")
}

test "an obstacle meets even the corner of a recliner's floor, which another piece may cross" {
  expect open_the_l("-pillar-142-140-30-30").is_visible("It fits.")
  for pillar in ["-pillar-143-140-30-30", "-pillar-143-179-30-30"] {
    expect listed_clashes(open_the_l(pillar)) == ["Recliner 4 meets pillar A, only when open."]
  }
}

test "a piece's clashes are listed together, apart from those that it has only when open" {
  tab = open_the_l("-pillar-200-0-5-5-pillar-200-50-5-5-table-200-170-5-5-radiator-210-0-5-5")
  expect listed_clashes(tab) == [
    "Recliner 4 meets pillar A, table C and radiator D, only when open.",
    "Recliner 4 meets pillar B.",
  ]
}

test "the room can shrink to the door, but not past it" {
  tab = open_the_l(the_door)
  for depth in ["280", "279"] { enter(tab, "Depth in cm", depth) }
  expect tab.has_text(
    css(".toast"),
    "That would put door A outside the walls, since it would need a room at least 280 cm deep.",
  )
  expect tab.value("Depth in cm") == "280"
  tab.click("Undo")
  expect tab.value("Depth in cm") == "350"
}

test "a bad entry gets its limits, and neither that nor an unchanged one is a step of Undo" {
  tab = open_room("/")
  for text in ["abc", " 520"] { enter(tab, "Width in cm", text) }
  expect tab.has_text(css(".toast"), "The room's width must be a whole number from 100 to 3000 cm.")
  for text in ["-1", "3001", "9".repeat(30)] { enter(tab, "Gap in cm from the back wall", text) }
  expect tab.has_text(
    css(".toast"),
    "The gap from the back wall must be a whole number from 0 to 3000 cm.",
  )
  expect tab.value("Width in cm") == "520" and gaps(tab) == "centered, back 0"
  expect tab.is_disabled("Undo") and saved_code(tab) is none
}
