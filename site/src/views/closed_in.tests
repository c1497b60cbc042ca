import test_tabs { css, open_tab }
import ./helpers { NoGraphics }
import ./turntable { Graphics }

with test_tabs, Graphics = NoGraphics {}

const pit = "/?sofa=0-oak-2-nokit-oat-left_arm-lounger-corner-seat-corner-seat-right_arm"

const warning =
  "This sofa has to be climbed into. Its way in is 8 cm, and it takes 60 cm to walk in."

test "Build warns of a narrow way in, and the plan marks it, until it's widened" {
  tab = open_tab(pit)
  expect tab.texts(css(".bench .closed-in")) == [warning]

  // The lounger's foot is 164 cm out, and the seat that's across from it runs from 34 to 110.
  expect tab.attribute(css(".way-in path"), "d") == "M72.0 164.0L72.0 172.0"
  expect tab.texts(css(".way-in text")) == ["8 cm"]
  tab.click("1 Lounger")
  tab.click("Change to recliner")
  for _ in 0..2 {
    tab.click("Recliners open")
    expect tab.count(css(".closed-in, .way-in")) == 0
  }
}

test "a closed-in sofa can be ordered, with a warning on screen and in print" {
  tab = open_tab(pit)
  tab.click("Review order")
  expect tab.is_visible("Download")
  for is_printing in [false, true] {
    tab.set_printing(is_printing)
    expect tab.is_visible(css(".order .closed-in", text: warning))
  }
}

test "loungers or arms that close round a corner get the warning, before and after Mirror" {
  (sofa, cm) = each(
    ("6-oak-2-nokit-oat-left_arm-lounger-seat-corner-seat-lounger-right_arm", 11),
    ("0-oak-0-nokit-oat-left_arm-corner-right_arm", 0),
    ("0-oak-2-nokit-oat-left_arm-lounger-seat-corner-wedge-seat-right_arm", 21),
  )
  sentence = warning.replace("8 cm", "{cm} cm")
  tab = open_tab("/?sofa={sofa}")
  for _ in 0..2 {
    expect tab.texts(css(".bench .closed-in")) == [sentence]
    expect tab.texts(css(".way-in text")) == ["{cm} cm"]
    tab.click("Review order")
    expect tab.texts(css(".order .closed-in")) == [sentence] and tab.is_visible("Download")
    for control in ["Close", "Mirror"] { tab.click(control) }
  }
}

test "pieces that are close, but don't face each other, get no warning" {
  tab = open_tab("/?sofa=0-oak-0-nokit-oat-left_arm-lounger-corner-seat-right_arm")
  tab.click("Review order")
  expect tab.is_visible("Lounger") and tab.count(css(".closed-in, .way-in")) == 0
}

test "a preview marks the way in that the change would leave" {
  tab = open_tab("/?sofa=0-oak-0-nokit-oat-left_arm-seat-corner-right_arm")
  tab.hover("Add corner at the right end")
  expect tab.texts(css(".way-in text")) == ["0 cm"] and tab.count(css(".closed-in")) == 0
}
