import test_tabs { BrowserTab, css, open_tab, role }
import ../rules/catalog { Fabric }
import ./helpers { NoGraphics, open_with, ordered_parts, the_door, the_l }
import ./turntable { Graphics }

with test_tabs, Graphics = NoGraphics {}

test "the order lists each piece, cover, connector and leg" {
  tab = open_with("Loveseat")
  tab.click("Add recliner at the right end")
  tab.click("Panel at the right end")
  expect tab.texts(css(".price")) == ["3 seats $2,765"]
  expect ordered_parts(tab) == [
    "Left arm Piece 1 $150 $150",
    "Seat Piece 2 $420 $840",
    "Recliner Piece 1 $890 $890",
    "Right panel Piece 1 $50 $50",
    "Left arm cover, Blush bouclé Cover 1 $75 $75",
    "Seat cover, Blush bouclé Cover 2 $150 $300",
    "Recliner cover, Blush bouclé Cover 1 $225 $225",
    "Right panel cover, Blush bouclé Cover 1 $25 $25",
    "Hook plate Connector 4 $9 $36",
    "Pin plate Connector 4 $5 $20",
    "Walnut leg Leg 14 $11 $154",
  ]
  tab.click("Review order")
  expect tab.texts(css(".total")) == ["Total $2,765"]
  expect tab.texts(css(".summary dd"))
    == ["Left arm, Seat, Seat, Recliner, Right panel", "260 × 96 cm, or 260 × 180 cm reclined"]
  tab.click("Download")
  lines = tab.downloads()[0].text().lines().map(line => "{line}")
  expect lines == [
    "Part,Category,Quantity,Each (USD),Amount (USD)",
    "Left arm,Piece,1,150,150",
    "Seat,Piece,2,420,840",
    "Recliner,Piece,1,890,890",
    "Right panel,Piece,1,50,50",
    `"Left arm cover, Blush bouclé",Cover,1,75,75`,
    `"Seat cover, Blush bouclé",Cover,2,150,300`,
    `"Recliner cover, Blush bouclé",Cover,1,225,225`,
    `"Right panel cover, Blush bouclé",Cover,1,25,25`,
    "Hook plate,Connector,4,9,36",
    "Pin plate,Connector,4,5,20",
    "Walnut leg,Leg,14,11,154",
  ]
}

test "one mirror swaps the hands in the order, and a second gives the first order back" {
  tab = open_with("Serpentine")
  original = ordered_parts(tab)
  expect original[0] == "Left panel Piece 1 $50 $50"
  tab.click("Mirror")
  expect ordered_parts(tab)[0] == "Left arm Piece 1 $150 $150"
  tab.click("Mirror")
  expect ordered_parts(tab) == original
}

test "there's nothing to download until both ends are finished" {
  tab = open_with("A single seat")
  tab.click("Review order")
  tab.click("Add a right panel")
  expect tab.is_visible("The left end is unfinished.") and not tab.is_visible("Download")
  tab.click("Add a left arm")
  expect tab.is_visible("Download") and tab.texts(css(".total")) == ["Total $914"]
}

test "a closed ring can't be ordered, and the page says what to do" {
  tab = open_with("A single seat")
  tab.click("1 Seat")
  tab.click("Change to corner")
  for _ in 0..3 { tab.click("Add corner at the left end") }
  tab.click("Review order")
  expect tab.count(css(".bare-end", showing: "remove a piece first")) == 2
}

test "an end with room for a panel, but not for an arm, is offered just the panel" {
  tab = open_tab("/?sofa=0-oak-2-nokit-oat-left_arm-lounger-corner-seat-corner-corner")
  tab.click("Review order")
  expect tab.texts(css(".bare-end button")) == ["Add a right panel"]
  tab.click("Add a right panel")
  expect tab.is_visible("Download")
}

test "an open order is withdrawn when another tab bares an end" {
  first = open_with("Loveseat")
  first.click("Review order")
  open_tab("/").click("Open at the left end")
  expect first.is_visible("The left end is unfinished.") and not first.is_visible("Download")
}

// A seat and a lounger in every fabric.
fn open_patchwork() -> BrowserTab {
  pairs = Fabric.all.map(fabric => "{fabric.name}-seat-lounger").join("-")
  open_tab("/?sofa=0-oak-2-nokit-oat-left_arm-{pairs}-right_arm")
}

test "a long order shows every line" {
  tab = open_patchwork()

  // There are 4 kinds of piece, 22 covers, 2 connectors and a leg.
  parts = ordered_parts(tab)
  expect parts.size == 29 and parts.last() == "Oak leg Leg 104 $8 $832"
}

test "a column's heading sorts the order, and every line stays" {
  tab = open_patchwork()
  tab.click("Review order")
  for first in ["Left arm cover, Oat linen Cover 1 $60 $60", "Lounger Piece 10 $690 $6,900"] {
    tab.click(role(:button, "Amount"))
    rows = tab.texts(css(".order tbody tr"))
    expect rows[0] == first and rows.size == 29
  }
}

test "a printed order has its headings, every line and then the total, and no buttons" {
  tab = open_patchwork()
  tab.resize(500, 600)
  tab.click("Review order")
  expect tab.is_visible("Print")
  tab.set_printing(true)
  expect not tab.is_visible("Print")
  expect tab.texts(css(".order th")) == ["Part", "Category", "Quantity", "Each", "Amount"]
  rows = tab.bounding_boxes(css(".order tbody tr"))
  (total, sheet) = (tab.bounding_box(css(".total")), tab.bounding_box(css(".order")))
  expect rows.size == 29 and rows[28].y + rows[28].height <= total.y

  // Whatever had to be scrolled to would be cut off on paper.
  expect total.y + total.height <= sheet.y + sheet.height
}

test "the order draws a room, with numbered pieces, and gives the gaps, on screen and in print" {
  tab = open_tab(the_l)
  parts = ordered_parts(tab)
  tab.click("Review order")
  expect tab.count(css(".room-sketch")) == 0
  tab.visit("{the_l}-room-400-350-right-5-front-12{the_door}-pillar-0-0-30-30")
  expect ordered_parts(tab) == parts
  tab.click("Review order")
  for is_printing in [false, true] {
    tab.set_printing(is_printing)
    expect tab.texts(css(".room-sketch text"))
      == ["5 cm gap", "400 cm", "12 cm gap", "350 cm", "1", "2", "3", "4", "A", "B"]
    expect tab.texts(css(".order .in-room dd")) == [
      "400 cm wide and 350 cm deep, with the back wall at the top",
      "With any recliners open, the sofa is 5 cm from the right wall and 12 cm from the front wall.",
      "door A, pillar B",
    ]
  }

  expect tab.texts(css(".total")) == ["Total $3,500"]
}
