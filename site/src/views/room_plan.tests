import test_tabs { BrowserTab, css }
import ./helpers {
  NoGraphics, enter, listed_clashes, measurements, open_room, open_the_l, the_door, the_l,
}
import ./turntable { Graphics }

with test_tabs, Graphics = NoGraphics {}

// Where the middle of something is drawn, in centimeters from the corner of a room 400 wide.
fn drawn_at(tab: BrowserTab, selector: Str) -> (F64, F64) {
  (room, box) = (tab.bounding_box(css(".walls")), tab.bounding_box(css(selector)))
  (x, y) = (box.x + box.width / 2.0 - room.x, box.y + box.height / 2.0 - room.y)
  ((x * 400.0 / room.width).round(), (y * 400.0 / room.width).round())
}

test "the plan draws the sofa and the obstacles where they stand, with the walls and the gaps" {
  tab = open_the_l("{the_door}-pillar-300-20-30-10")
  expect tab.texts(css(".wall-length")) == ["400 cm", "350 cm"]
  expect drawn_at(tab, ".door rect") == (45.0, 240.0)
  expect drawn_at(tab, ".obstacle:not(.door) rect") == (315.0, 25.0)
  expect drawn_at(tab, ".plan [data-kind=left_arm]") == (48.0, 207.0)
  tab.type("Side to side", "Right wall")
  tab.type("Back to front", "Front wall")
  enter(tab, "Gap in cm from the right wall", "20")
  enter(tab, "Gap in cm from the front wall", "30")
  expect tab.texts(css(".wall-gap")) == ["20 cm gap", "30 cm gap"]
  expect drawn_at(tab, ".plan [data-kind=left_arm]") == (154.0, 309.0)
  tab.type("Side to side", "Centered")
  expect tab.texts(css(".wall-gap")) == ["63 cm gap", "30 cm gap"]
}

test "the plan marks each piece that clashes, and what it meets" {
  tab = open_the_l("-pillar-0-320-30-30{the_door}")
  expect tab.attribute(css(".clashing .drawing"), "data-kind") == "left_arm"
  expect tab.texts(css(".obstacle.met")) == ["B"] and tab.count(css(".wall.met")) == 0
  enter(tab, "Gap in cm from the left wall", "127")
  expect tab.attribute(css(".clashing .drawing"), "data-kind") == "right_arm"
  expect tab.attribute(css(".met"), "data-wall") == "right"
}

test "with recliners shut, the plan still marks one that clashes, and the order draws it open" {
  sofa = "0-oak-0-nokit-oat-left_arm-seat-recliner-right_arm"
  tab = open_room("/?sofa={sofa}-room-400-350-left-0-back-0-table-100-179-100-60")
  footrest = "[data-kind=recliner] .leg + .cushion"
  when_open = tab.attribute(css(".plan {footrest}"), "points") else panic("it has an outline")
  tab.click("Recliners open")
  expect measurements(tab) == ["200 cm", "96 cm"]
  expect tab.attribute(css(".plan {footrest}"), "points") != when_open
  expect tab.attribute(css(".plan .clashing .drawing"), "data-kind") == "recliner"
  expect listed_clashes(tab) == ["Recliner 2 meets table A, only when open."]
  tab.click("Review order")
  expect tab.attribute(css(".room-sketch {footrest}"), "points") == when_open
  expect tab.attribute(css(".room-sketch .clashing .drawing"), "data-kind") == "recliner"
}

test "a letter doesn't hide its small obstacle" {
  tab = open_the_l("-pillar-{each(20, 370)}-300-10-10")
  expect not tab.bounding_box(css(".obstacle text"))
    .overlaps(tab.bounding_box(css(".obstacle rect")))
}

test "in Room the plan is the larger picture, and no label is over a wall" {
  link = each(
    "{the_l}-room-400-350-left-0-back-0{the_door}-radiator-200-0-120-5-pillar-399-349-1-1",
    "{the_l}-room-212-100-left-0-back-10",
    "{the_l}-room-100-3000-right-3000-front-0-pillar-50-0-1-1",
    "/?sofa=0-oak-2-nokit-oat-left_arm-lounger-corner-seat-corner-seat-right_arm-room-100-150-left-20-back-0",
  )
  tab = open_room(link)
  for (width, height) in [(1280, 800), (360, 740)] {
    tab.resize(width, height)
    (plan, other) = (tab.bounding_box(css(".plan")), tab.bounding_box(css(".turntable")))
    expect plan.width * plan.height > other.width * other.height
    room = tab.bounding_box(css(".walls"))
    for label in tab.bounding_boxes(css(".plan :is(text, h2, .caption, .seat-number)")) {
      is_inside = room.x < label.x
        and label.x + label.width < room.x + room.width
        and room.y < label.y
        and label.y + label.height < room.y + room.height
      expect is_inside or not label.overlaps(room)
    }
  }
}
