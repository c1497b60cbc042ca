import test_tabs { css, open_tab }
import ./views/helpers { NoGraphics }

// There's no `with` line for the whole file, since `stet eval` would take its pictures without
// WebGL.

test "every tab and the order fit a phone, even for the longest sofa"
    with test_tabs, Graphics = NoGraphics {} {
  tab = open_tab("/?sofa=0-oak-2-kit-charcoal-left_arm{"-recliner".repeat(20)}-right_arm")
  tab.resize(360, 740)
  for topic in ["Covers and legs", "Room", "Split", "Build"] {
    tab.click(topic)
    expect not tab.overflows_horizontally(css("html"))
  }

  tab.click("Add seat at the left end")
  expect tab.has_text(css(".toast"), "A sofa can have up to 20 seats.")
  tab.press_in("Review order", "enter")
  expect not tab.overflows_horizontally(css(".order, .parts"))
}

test "a trial of the longest pit fits a phone, with its warning and its splits"
    with test_tabs, Graphics = NoGraphics {} {
  tab = open_tab("/")
  tab.click("Mirror")
  side = "-seat".repeat(8)
  tab.visit("/?sofa=1-oak-18-kit-oat-left_arm{side}-lounger-corner-seat-corner{side}-right_arm")
  tab.resize(360, 740)
  expect tab.is_visible("Keep this sofa") and tab.has_text(css(".closed-in"), "is 8 cm")
  expect not tab.overflows_horizontally(css("html"))
  tab.click("Split")
  expect tab.texts(css(".choices button")) == ["9 + 11", "10 + 10", "11 + 9"]
  expect tab.attribute("11 + 9", "aria-pressed") == "true"
  tab.press_in("Review order", "enter")
  expect not tab.overflows_horizontally(css(".order, .parts"))
}

test "random use never breaks the page" with test_tabs, Graphics = NoGraphics {} {
  set_time_limit(120s)
  open_tab("/").run_random_steps(80)
}
