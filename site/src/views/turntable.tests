import test_tabs { BrowserTab, TestColor, css, open_blank_tab, open_tab, wait }
import ./helpers { NoGraphics, measurements }

// The GPU is drawn in software, so the window is small and the frames are few.
fn open_small() -> BrowserTab {
  tab = open_blank_tab()
  tab.resize(500, 800)
  tab.set_frame_rate(4)
  tab.visit("/")
  wait(500ms)
  tab
}

// Some pixels across the middle of the view.
fn pixels(tab: BrowserTab) -> List<TestColor> {
  box = tab.bounding_box(css("canvas"))
  [0.35, 0.42, 0.5, 0.58, 0.65].map(
    part => tab.color_at(css("canvas"), box.width * part, box.height * 0.45)
  )
}

test "the view draws the sofa in its fabric, and follows a change" with test_tabs {
  set_time_limit(120s)
  tab = open_small()
  tab.click("Keep turning")
  expect pixels(tab).any(color => color.r > color.b + 50)
  tab.click("Start from")
  tab.click("Home cinema")
  wait(1s)
  expect pixels(tab).any(color => color.b > color.r + 30)
  expect not pixels(tab).any(color => color.r > color.b + 50)
}

test "the view turns until it's dragged, and then stays where it's left" with test_tabs {
  set_time_limit(120s)
  tab = open_small()
  at_first = pixels(tab)
  wait(1s)
  turned = pixels(tab)
  expect turned != at_first
  tab.point_at(css("canvas"), 100.0, 100.0)
  tab.pointer_down()
  tab.point_at(css("canvas"), 200.0, 100.0)
  tab.pointer_up()
  wait(500ms)
  dragged = pixels(tab)
  expect dragged != turned and not tab.is_checked("Keep turning")
  tab.point_at(css("canvas"), 120.0, 100.0)
  wait(1s)
  expect pixels(tab) == dragged
}

test "without WebGL the page says so, and the recliners still close"
    with test_tabs, Graphics = NoGraphics {} {
  tab = open_tab("/")
  expect tab.has_text(css(".turntable"), "needs WebGL")
  tab.click("Start from")
  tab.click("Loveseat")
  tab.click("Add recliner at the right end")
  expect measurements(tab) == ["276 cm", "180 cm"]
  tab.click("Recliners open")
  expect measurements(tab) == ["276 cm", "96 cm"]
}

test "the view closes its recliners, and pulls the split sofas apart" with test_tabs {
  set_time_limit(120s)
  tab = open_small()
  tab.click("Keep turning")
  for control in ["Recliners open", "Split"] {
    before = pixels(tab)
    tab.click(control)
    wait(1s)
    expect pixels(tab) != before
  }
}
