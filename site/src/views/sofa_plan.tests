import test_tabs { css }
import ./helpers { NoGraphics, measurements, open_with }
import ./turntable { Graphics }

with test_tabs, Graphics = NoGraphics {}

test "the plan follows the joints round a corner" {
  tab = open_with("Classic L")

  // A corner is 96 cm, a seat is 76 and an arm is 22.
  expect measurements(tab) == ["346 cm", "270 cm"]
  expect tab.attribute(css(".plan [data-kind=corner]"), "transform")
    == "translate(0.0 -174.0) rotate(270)"
  expect tab.attribute(css(".plan [data-kind=right_arm]"), "transform")
    == "translate(324.0 -270.0) rotate(0)"
  expect tab.texts(css(".seat-number")) == ["1", "2", "3", "4", "5", "6"]
  expect tab.count(css(".plan .joint")) == 7 and tab.count(css(".plan .bare")) == 0
}

test "the plan marks each bare side" {
  tab = open_with("A single seat")
  expect tab.count(css(".plan .joint")) == 0 and tab.count(css(".plan .bare")) == 2
}
