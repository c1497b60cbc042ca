import test_tabs { css, open_tab }
import ./helpers {
  NoGraphics, copied_link, drawn, measurements, open_with, ordered_parts, price, the_pair,
}
import ./turntable { Graphics }

with test_tabs, Graphics = NoGraphics {}

test "a sofa is built outward from a single seat" {
  tab = open_with("A single seat")
  tab.click("Add corner at the right end")
  tab.click("Arm at the left end")
  tab.click("Add lounger at the left end")
  expect tab.count(css(".plan .bare")) == 1
  tab.click("Panel at the right end")
  expect drawn(tab) == "left_arm lounger seat corner right_panel"
  expect measurements(tab) == ["282 cm", "164 cm"]
  expect tab.texts(css(".picker [aria-pressed=true]")) == ["Arm", "Panel"]
}

test "a tile's price takes in the cover, the connectors and the legs" {
  // That's $420, $150 for bouclé, $9 and $5 for the plates, and four legs at $11.
  expect open_with("Loveseat").texts("Add seat at the left end") == ["Seat $628"]
}

test "each kind of piece has its own price" {
  // These are in linen, with $14 of plates and oak legs at $8.
  expect open_tab("/?sofa=0-oak-0-nokit-oat-seat").texts(css(".picker:first-child .tile")) == [
    "Seat $586", "Corner $746", "Wedge $794",
    "Outward wedge $754", "Recliner $1,116", "Lounger $952",
  ]
}

test "a tile's price is what the total goes up by, even beside an accent" {
  tab = open_tab("/?sofa=0-oak-0-nokit-ink-left_arm-oat-seat-seat")
  expect tab.texts("Add seat at the left end") == ["Seat $586"]
  expect price(tab) == "$1,437"
  tab.click("Add seat at the left end")
  expect price(tab) == "$2,023"
}

test "pointing at a piece previews it, and changes nothing" {
  tab = open_with("Loveseat")
  tab.hover("Add wedge at the left end")
  expect drawn(tab) == "left_arm wedge seat seat right_arm"
  expect tab.count(css(".proposed")) == 2
  tab.hover(css("h1"))
  expect drawn(tab) == "left_arm seat seat right_arm"
}

test "a recliner that would hit another is refused, and the plan shows both" {
  tab = open_with("A single seat")
  tab.click("Add recliner at the right end")
  tab.click("Add corner at the right end")
  expect tab.texts(css(".tile", showing: "Won't fit"))
    == ["Wedge Won't fit", "Recliner Won't fit", "Lounger Won't fit"]
  tab.click("Add recliner at the right end")
  expect tab.has_text(css(".toast"), "Two recliners would collide when reclined.")
  expect tab.count(css(".overlapping [data-kind=recliner]")) == 2
  tab.hover(css("h1"))
  expect drawn(tab) == "seat recliner corner"
}

test "a recliner is offered beyond a wedge, and the pair is ordered and saved" {
  tab = open_tab("/?sofa=0-oak-0-nokit-ink-left_arm-recliner-wedge-right_arm")
  expect tab.texts("Add recliner at the right end") == ["Recliner $1,206"]
  tab.hover("Add recliner at the right end")
  expect tab.count(css(".proposed")) == 2 and tab.count(css(".overlapping, .clashing")) == 0
  tab.click("Add recliner at the right end")
  tab.visit("/")
  tab.reload()
  expect drawn(tab) == "left_arm recliner wedge recliner right_arm"
  expect measurements(tab) == ["282 cm", "235 cm"]
  expect price(tab) == "$3,812"
  parts = ordered_parts(tab)
  expect parts.has("Recliner Piece 2 $890 $1,780") and parts.has("Wedge Piece 1 $580 $580")
  expect parts.has("Hook plate Connector 4 $9 $36") and parts.has("Pin plate Connector 4 $5 $20")
  expect parts.has("Oak leg Leg 17 $8 $136")
}

test "the pair is built from the left end too, and its link opens in another browser" {
  tab = open_tab("/?sofa=0-oak-0-nokit-ink-left_arm-wedge-recliner-right_arm")
  tab.click("Add recliner at the left end")
  link = copied_link(tab)
  expect link == the_pair
  expect drawn(open_tab(link, browser: "phone")) == "left_arm recliner wedge recliner right_arm"
}

test "the pair is mirrored, and a second mirror gives back its link and its order" {
  tab = open_tab(the_pair)
  original = ordered_parts(tab)
  tab.click("Mirror")
  expect copied_link(tab) == the_pair.replace("=0-oak", "=7-oak")
  tab.click("Mirror")
  expect copied_link(tab) == the_pair and ordered_parts(tab) == original
}

test "a second recliner is offered after two wedges, but not after three" {
  tab = open_tab("/?sofa=0-oak-0-nokit-ink-left_arm-recliner-wedge-wedge-right_arm")
  expect tab.texts("Add recliner at the right end") == ["Recliner $1,206"]
  tab.click("Add wedge at the right end")
  expect tab.texts("Add recliner at the right end") == ["Recliner Won't fit"]
  tab.click("Add recliner at the right end")
  expect tab.has_text(css(".toast"), "Two recliners would collide when reclined.")
}

test "a piece is refused if it leaves no room for the arm" {
  tab = open_with("Loveseat")
  for _ in 0..2 { tab.click("Add corner at the right end") }
  tab.click("Add corner at the right end")
  expect tab.texts(css(".plan .caption"))
    == ["The seat and the right arm would need the same floor."]
}

test "Mirror swaps the ends, and each change is one step of Undo" {
  tab = open_with("Loveseat")
  tab.click("Add lounger at the left end")
  tab.click("Panel at the left end")
  tab.click("Panel at the left end")
  tab.click("Mirror")
  expect drawn(tab) == "left_arm seat seat lounger right_panel"
  tab.click("Undo")
  tab.press("ctrl+z")
  expect drawn(tab) == "left_arm lounger seat seat right_arm"
  tab.press("ctrl+shift+z")
  expect drawn(tab) == "left_panel lounger seat seat right_arm"
  tab.press("m")
  expect drawn(tab) == "left_arm seat seat lounger right_panel" and tab.is_disabled("Redo")
}

test "a new seat matches the seats, and an arm keeps its accent as a panel and back" {
  tab = open_tab("/?sofa=0-oak-0-nokit-oat-left_arm-blush-seat-seat-oat-right_arm")
  tab.click("Add seat at the right end")
  expect tab.count(css(".plan [data-kind=seat][data-fabric=blush]")) == 3
  tab.click("Panel at the left end")
  expect tab.attribute(css(".plan [data-kind=left_panel]"), "data-fabric") == "oat"
  tab.click("Arm at the left end")
  expect tab.attribute(css(".plan [data-kind=left_arm]"), "data-fabric") == "oat"
}
