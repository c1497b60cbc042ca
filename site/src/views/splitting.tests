import test_tabs { css, open_tab }
import ./helpers { NoGraphics, drawn, open_with, ordered_parts, price }
import ./turntable { Graphics }

with test_tabs, Graphics = NoGraphics {}

test "the split shows two finished sofas, and leaves the design in one piece" {
  tab = open_with("Classic L")
  tab.click("Split")
  tab.click("2 + 4")
  expect drawn(tab) == "left_arm seat seat right_arm left_arm corner seat seat seat right_arm"
  expect tab.texts(css(".half")) == [
    "First sofa, 2 seats 196 × 96 cm Left arm, Seat, Seat, Right arm",
    "Second sofa, 4 seats 346 × 118 cm Left arm, Corner, Seat, Seat, Seat, Right arm",
  ]
  tab.click("Mirror")
  expect drawn(tab) == "left_arm seat seat seat corner right_arm left_arm seat seat right_arm"
  tab.click("Build")
  expect drawn(tab) == "left_arm seat seat seat corner seat seat right_arm"
}

test "the two arms join the order, with their covers, connectors and legs" {
  tab = open_with("Classic L")
  expect price(tab) == "$4,226"
  tab.click("Split")

  // Each is $150, with a $60 cover and two $11 legs. One has a $9 hook, and the other a $5 pin.
  tab.click("Order the two arms now, for $478")
  expect price(tab) == "$4,704"
  parts = ordered_parts(tab)
  expect parts.has("Left arm Piece 2 $150 $300") and parts.has("Right arm Piece 2 $150 $300")
  expect parts.has("Hook plate Connector 8 $9 $72") and parts.has("Walnut leg Leg 32 $11 $352")
}

test "the order says what the arms are for, until they're unticked or the sofa is too short" {
  tab = open_tab("/?sofa=0-oak-2-kit-sage-left_arm-seat-seat-rust-seat-sage-seat-right_arm")
  expect ordered_parts(tab).has("Left arm cover, Sage linen Cover 2 $60 $120")
  tab.click("Review order")
  expect tab.is_visible("For later")
  tab.click("Close")
  for control in each(["Split", "Order the two arms now, for $466"], ["1 Seat", "Remove"]) {
    tab.click(control)
  }

  expect ordered_parts(tab).has("Left arm cover, Sage linen Cover 1 $60 $60")
  tab.click("Review order")
  expect not tab.is_visible("For later")
}

test "the page says why a short or an unfinished sofa can't be split" {
  tab = open_with("Loveseat")
  tab.click("Split")
  expect tab.is_visible("Each sofa needs 2 seats, so build one with 4 or more.")
  tab.click("Build")
  for _ in 0..2 { tab.click("Add seat at the left end") }
  tab.click("Open at the left end")
  tab.click("Split")
  tab.click("Add a left panel")
  expect drawn(tab) == "left_panel seat seat right_arm left_arm seat seat right_arm"
}

test "the spare arms match the seats, and not the other arms" {
  tab = open_tab("/?sofa=0-oak-2-kit-oat-left_arm-seat-ink-seat-seat-seat-oat-right_arm")
  parts = ordered_parts(tab)
  expect parts.has("Left arm cover, Ink velvet Cover 1 $90 $90")
  expect parts.has("Right arm cover, Ink velvet Cover 1 $90 $90")
  tab.click("Review order")
  expect tab.texts(css(".total")) == ["Total $3,516"]
}

test "a closed box isn't offered as a sofa, and no spare arms are sold for it" {
  tab = open_tab("/?sofa=0-oak-2-kit-oat-left_arm-corner-corner-seat-seat-right_arm")
  tab.click("Split")
  expect tab.count(css(".panel button, .panel input, .half")) == 0
  expect tab.has_text(
    css(".panel"),
    "Wherever it's split, one of the sofas would have to be climbed into",
  )
  expect ordered_parts(tab).has("Left arm Piece 1 $150 $150")
  tab.click("Review order")
  expect tab.texts(css(".total")) == ["Total $3,130"] and not tab.is_visible("For later")
  expect tab.has_text(css(".order .closed-in"), "Its way in is 0 cm")
}

test "a link that splits off a closed box gets the nearest usable joint, and keeps its arms" {
  tab = open_tab("/?sofa=0-oak-3-kit-oat-left_arm-seat-corner-corner-seat-seat-right_arm")
  for (control, choice) in [("Split", "2 + 3"), ("Mirror", "3 + 2")] {
    tab.click(control)
    expect tab.texts(css(".choices button")) == [choice]
    expect tab.attribute(choice, "aria-pressed") == "true"
    expect price(tab) == "$4,182"
  }
}

test "no spare arms are sold for a sofa whose own arms would leave a 38 cm opening" {
  tab = open_tab("/?sofa=0-oak-2-kit-oat-left_arm-corner-wedge-seat-seat-right_arm")
  expect price(tab) == "$3,178" and tab.count(css(".closed-in")) == 0
  tab.click("Split")
  expect tab.has_text(css(".panel"), "one of the sofas would have to be climbed into")
}

test "two loungers on an L aren't split off together, and the spare arms go to another joint" {
  seats = "lounger-seat-corner-seat-lounger-seat-seat"
  tab = open_tab("/?sofa=6-oak-5-kit-oat-left_arm-{seats}-right_arm")
  tab.click("Split")
  expect tab.texts(css(".choices button")) == ["2 + 5", "3 + 4", "4 + 3"]
  expect tab.attribute("4 + 3", "aria-pressed") == "true"
  expect price(tab) == "$5,926" and tab.count(css(".toast")) == 0
}
