import test_tabs { BrowserTab, css }
import ./helpers { NoGraphics, enter, listed_clashes, open_the_l, saved_code, the_door }
import ./turntable { Graphics }

with test_tabs, Graphics = NoGraphics {}

fn saved_obstacles(tab: BrowserTab) -> Text {
  saved = saved_code(tab) else panic("a design is saved")
  saved.cut_text("-room-400-350-left-0-back-0").1 else panic("it has the room")
}

test "a door is added, moved along its wall and moved to another" {
  tab = open_the_l()
  for control in ["Add an obstacle", "Door"] { tab.click(control) }
  enter(tab, "From back, door A", "200")
  expect listed_clashes(tab) == ["The left arm meets door A."]
  tab.type("Wall of door A", "Front wall")
  enter(tab, "Width, door A", "200")
  expect tab.value("From left, door A") == "200" and tab.is_visible("It fits.")
  expect saved_obstacles(tab) == "-door-front-200-200"
  tab.type("Wall of door A", "Right wall")
  expect tab.has_text(css(".toast"), "That would put door A outside the walls")
  expect tab.value("Wall of door A") == "front"
}

test "a fixture is added and changed, and takes the letter of one that's removed" {
  tab = open_the_l(the_door)
  for control in ["Add an obstacle", "Cabinet"] { tab.click(control) }
  tab.type("Kind of fixture B", "Radiator")
  for (field, text) in [
    ("Width", "120"), ("Depth", "15"), ("From left", "200"), ("From back", "3"),
  ] {
    enter(tab, "{field}, radiator B", text)
  }

  tab.click("Remove door A")
  expect saved_obstacles(tab) == "-radiator-200-3-120-15"
  expect listed_clashes(tab) == ["Recliner 4 meets radiator A, only when open."]
  tab.click("Undo")
  expect saved_obstacles(tab) == "{the_door}-radiator-200-3-120-15"
}

test "a bad number names its obstacle and its limits, and changes nothing" {
  tab = open_the_l("{the_door}-table-110-180-100-60")
  for (field, text, noun, limits) in [
    ("Width, door A", "151", "width", "1 to 150"),
    ("From back, door A", "271", "distance from the back wall", "0 to 270"),
    ("Width, table B", "0", "width", "1 to 290"),
    ("Depth, table B", "1.5", "depth", "1 to 170"),
    ("From left, table B", "-1", "distance from the left wall", "0 to 300"),
    ("From back, table B", "", "distance from the back wall", "0 to 290"),
  ] {
    (before, name) = (tab.value(field), field.cut_text(", ").1 else panic("it names one"))
    enter(tab, field, text)
    expect tab.has_text(
      css(".toast"),
      "For {name} to be inside the walls, its {noun} must be a whole number from {limits} cm.",
    )
    expect tab.value(field) == before and saved_code(tab) is none
  }
}

test "a thirteenth obstacle can't be added, and isn't a step of Undo" {
  tab = open_the_l(the_door.repeat(11))
  for control in ["Add an obstacle", "Pillar", "Add an obstacle", "Table"] { tab.click(control) }
  expect tab.has_text(css(".toast"), "A room can have up to 12 obstacles.")
  expect tab.texts(css(".obstacles .letter")).join("") == "ABCDEFGHIJKL"
  tab.click("Undo")
  expect tab.count(css(".obstacles li")) == 11
}
