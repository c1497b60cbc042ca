import test_tabs { css, open_tab }
import ./views/helpers { NoGraphics, enter, listed_clashes, open_the_l, open_with, the_door }

// There's no `with` line for the whole file, since `stet eval` would take its pictures without
// WebGL.

test "the example in README.md runs as it's shown" with test_tabs, Graphics = NoGraphics {} {
  tab = open_with("A single seat")
  for choice in ["Add recliner", "Arm"] { tab.click("{choice} at the left end") }
  for choice in ["Add corner", "Add seat", "Arm"] { tab.click("{choice} at the right end") }
  tab.click("Room")
  enter(tab, "Width in cm", "400")
  enter(tab, "Depth in cm", "350")
  for control in ["Add an obstacle", "Door"] { tab.click(control) }
  expect tab.is_visible("It doesn't fit.")
  expect listed_clashes(tab) == ["The left arm meets door A.", "Recliner 1 meets door A."]
  tab.click("Find a place")
  expect tab.is_visible("It's now 90 cm from the left wall and 0 cm from the back wall.")
  expect tab.is_visible("It fits.")
  tab.click("Review order")
  expect tab.is_visible("274 × 194 cm, or 274 × 218 cm reclined")

  // That's $2,570 of pieces, $700 of covers, $70 of plates and $220 of legs.
  expect tab.texts(css(".total")) == ["Total $3,560"]
}

test "every tab and the order fit a phone, even for the longest sofa"
    with test_tabs, Graphics = NoGraphics {} {
  tab = open_tab("/?sofa=0-oak-2-kit-charcoal-left_arm{"-recliner".repeat(20)}-right_arm")
  tab.resize(360, 740)
  for topic in ["Covers and legs", "Room", "Split", "Build"] {
    tab.click(topic)
    expect not tab.overflows_horizontally(css("html"))
  }

  tab.click("Add seat at the left end")
  expect tab.has_text(css(".toast"), "A sofa can have up to 20 seats.")
  tab.press_in("Review order", "enter")
  expect not tab.overflows_horizontally(css(".order, .parts"))
}

test "a trial of the longest pit fits a phone, with its warning and its splits"
    with test_tabs, Graphics = NoGraphics {} {
  tab = open_tab("/")
  tab.click("Mirror")
  side = "-seat".repeat(8)
  tab.visit("/?sofa=1-oak-18-kit-oat-left_arm{side}-lounger-corner-seat-corner{side}-right_arm")
  tab.resize(360, 740)
  expect tab.is_visible("Keep this sofa") and tab.has_text(css(".closed-in"), "is 8 cm")
  expect not tab.overflows_horizontally(css("html"))
  tab.click("Split")
  expect tab.texts(css(".choices button")) == ["9 + 11", "10 + 10", "11 + 9"]
  expect tab.attribute("11 + 9", "aria-pressed") == "true"
  tab.press_in("Review order", "enter")
  expect not tab.overflows_horizontally(css(".order, .parts"))
}

test "the longest sofa of recliners on curves is mirrored, split and ordered on a phone"
    with test_tabs, Graphics = NoGraphics {} {
  waves = "-recliner-wedge-recliner-outward_wedge".repeat(5)
  tab = open_tab("/?sofa=0-oak-2-kit-oat-left_arm{waves}-right_arm")
  tab.resize(360, 740)
  for control in ["Mirror", "Split"] { tab.click(control) }
  expect tab.count(css(".choices button")) == 17
  expect tab.attribute("18 + 2", "aria-pressed") == "true"
  tab.press_in("Review order", "enter")

  // That's ten recliners at $1,116, five wedges at $794 and five at $754, and four arms for $932.
  expect tab.texts(css(".total")) == ["Total $19,832"]
  expect not tab.overflows_horizontally(css(".order, .parts"))
}

test "the largest, fullest room fits a phone, with the longest sofa meeting all that's in it"
    with test_tabs, Graphics = NoGraphics {} {
  sofa = "1-oak-2-kit-oat-left_arm{"-recliner".repeat(20)}-right_arm"
  obstacles = "-fireplace-0-0-3000-3000".repeat(12)
  tab = open_tab("/?sofa={sofa}-room-3000-3000-right-2000-front-2000{obstacles}")
  tab.resize(360, 740)
  expect tab.has_text(css(".misfit"), "fireplace L") and not tab.overflows_horizontally(css("html"))
  for control in ["Room", "Remove fireplace L"] { tab.click(control) }
  expect not tab.overflows_horizontally(css("html, .obstacles ol"))
  tab.press_in("Review order", "enter")
  expect tab.is_visible(css(".room-sketch")) and not tab.overflows_horizontally(css(".order"))
}

test "random use never breaks the page" with test_tabs, Graphics = NoGraphics {} {
  set_time_limit(120s)
  open_tab("/").run_random_steps(80)
}

test "random use of a furnished room never breaks the page"
    with test_tabs, Graphics = NoGraphics {} {
  set_time_limit(120s)
  open_the_l("{the_door}-table-110-179-100-60").run_random_steps(60)
}
