import test_tabs { BrowserTab, css }
import ./helpers { NoGraphics, measurements, open_with }
import ./turntable { Graphics }

with test_tabs, Graphics = NoGraphics {}

fn enter(tab: BrowserTab, field: Str, text: Str) {
  tab.type(field, text)
  tab.press("tab")
}

test "a sofa that's too wide fits once it's turned" {
  tab = open_with("Classic L")
  tab.click("Room")
  enter(tab, "Width in cm", "270")
  expect tab.texts(css(".verdict"))
    == ["It doesn't fit. It's 76 cm too wide. There's 130 cm to spare from front to back."]
  expect tab.attribute(css(".walls.tight"), "width") == "270"
  for _ in 0..2 { tab.click("Turn right") }
  expect measurements(tab) == ["270 cm", "346 cm"] and tab.count(css(".walls.tight")) == 0
  expect tab.texts(css(".verdict"))
    == ["It fits. There's 0 cm to spare across. There's 54 cm to spare from front to back."]
}

test "a closed recliner still needs room to open" {
  tab = open_with("Loveseat")
  tab.click("Add recliner at the left end")
  tab.click("Recliners open")
  tab.click("Room")
  enter(tab, "Depth in cm", "179")
  expect tab.is_visible("It's 1 cm too deep.")
}

test "an entry that isn't a length leaves the room as it was, even after a reload" {
  tab = open_with("Loveseat")
  tab.click("Room")
  for text in ["300", "4.5", "", "12"] { enter(tab, "Width in cm", text) }
  expect tab.is_visible("There's 104 cm to spare across.")
  tab.reload()
  tab.click("Room")
  expect tab.value("Width in cm") == "300"
}

test "Turn right goes clockwise, and Turn left goes back" {
  tab = open_with("Loveseat")
  tab.click("Room")
  for control in ["Turn right", "Turn right", "Turn left"] { tab.click(control) }
  expect tab.attribute(css(".plan [data-kind=left_arm]"), "transform")
    == "translate(0.0 0.0) rotate(45)"
}

test "when a length is turned down, the page says which lengths it takes" {
  tab = open_with("Loveseat")
  tab.click("Room")
  (field, text) = each(("Width in cm", "250.5"), ("Width in cm", "3001"), ("Depth in cm", "99"))
  enter(tab, field, text)
  expect tab.has_text(css("body"), "from 100 to 3000 cm")
}
