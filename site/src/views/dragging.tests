import test_tabs { BrowserTab, css }
import ./helpers { NoGraphics, gaps, open_room, open_the_l, saved_code, the_door, the_l }
import ./turntable { Graphics }

with test_tabs, Graphics = NoGraphics {}

// Where a spot in the room is drawn, in pixels from the plan's corner. The room is 400 cm wide.
fn pixels(tab: BrowserTab, x: Int, y: Int) -> (F64, F64) {
  (room, plan) = (tab.bounding_box(css(".walls")), tab.bounding_box(css(".plan")))
  (room.x - plan.x + F64(x) * room.width / 400.0, room.y - plan.y + F64(y) * room.width / 400.0)
}

fn point_at_cm(tab: BrowserTab, x: Int, y: Int) {
  spot = pixels(tab, x, y)
  tab.point_at(css(".plan"), spot.0, spot.1)
}

fn slide(tab: BrowserTab, from: (Int, Int), to: (Int, Int), finger: Int = 1) {
  (start, end) = (pixels(tab, from.0, from.1), pixels(tab, to.0, to.1))
  tab.finger_down(css(".plan"), start.0, start.1, finger)
  tab.finger_move(css(".plan"), end.0, end.1, finger)
}

test "a drag is shown as it goes, and is one step of Undo once it's dropped" {
  tab = open_the_l(the_door)
  point_at_cm(tab, 130, 60)
  tab.pointer_down()
  point_at_cm(tab, 170, 80)
  expect tab.texts(css(".wall-gap")) == ["40 cm gap", "20 cm gap"] and tab.count(css(".met")) == 1
  point_at_cm(tab, 230, 160)
  expect tab.count(css(".met")) == 0 and saved_code(tab) is none
  tab.pointer_up()
  expect gaps(tab) == "right 26, front 32" and tab.is_visible("It fits.")
  expect not tab.is_visible("Change to lounger")
  point_at_cm(tab, 200, 100)
  expect tab.texts(css(".wall-gap")) == ["26 cm gap", "32 cm gap"]
  tab.click("Undo")
  expect gaps(tab) == "left 0, back 0"
}

test "a click on a piece still opens its menu, and gives the design no room" {
  tab = open_room(the_l)
  tab.click(css(".plan [data-kind=recliner]"))
  expect tab.is_visible("Change to lounger") and saved_code(tab) is none
}

test "a finger drags the sofa without scrolling the page, and a second finger is ignored" {
  tab = open_the_l()
  tab.resize(360, 740)
  slide(tab, (130, 60), (140, 140))
  slide(tab, (50, 180), (90, 180), finger: 2)
  tab.finger_up(finger: 2)
  tab.finger_up()
  expect gaps(tab) == "left 10, front 52"
}

test "a drag that's interrupted moves nothing" {
  tab = open_the_l()
  slide(tab, (130, 60), (170, 100))
  tab.cancel_touch()
  expect tab.texts(css(".wall-gap")) == ["0 cm gap", "0 cm gap"]
  point_at_cm(tab, 130, 60)
  tab.pointer_down()
  point_at_cm(tab, 170, 80)
  tab.press("m")
  tab.pointer_up()
  expect gaps(tab) == "right 0, back 0"
}
