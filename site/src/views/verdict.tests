import test_tabs { BrowserTab, css, open_tab }
import ./helpers {
  NoGraphics, enter, four_seats, gaps, listed_clashes, open_room, open_the_l, the_door, warnings,
}
import ./turntable { Graphics }

with test_tabs, Graphics = NoGraphics {}

const misfit = "This sofa doesn't fit the room. It meets the left wall."

test "a mirrored L grows from the right wall to the left one, and is ordered with a warning" {
  tab = open_the_l(the_door)
  tab.click("Mirror")
  for _ in 0..2 {
    expect gaps(tab) == "right 0, back 0" and tab.is_visible("It fits.")
    tab.click("Build")
    expect not tab.is_visible(misfit)
    for control in ["Add seat at the left end", "Room"] { tab.click(control) }
  }

  expect tab.value("Wall of door A") == "left"
  expect listed_clashes(tab) == ["The left arm meets the left wall.", "Seat 1 meets the left wall."]
  tab.click("Build")
  expect tab.texts(css(".bench .misfit")) == [misfit]
  for control in ["Review order", "Download"] { tab.click(control) }
  expect tab.texts(css(".total")) == ["Total $4,672"] and tab.downloads().size == 1
  for is_printing in [false, true] {
    tab.set_printing(is_printing)
    expect tab.is_visible(css(".order .misfit", text: misfit))
  }
}

test "Split ignores the room" {
  tab = open_the_l("-table-0-0-400-350")
  tab.click("Split")
  expect tab.texts(css(".choices button")) == ["2 + 2"]
  expect tab.count(css(".misfit, .walls, .overlapping, .clashing")) == 0
}

const cuts = "This sofa cuts the room in two, with under 60 cm to get past."
const reminder = "Check that you can walk to the seats."

// The verdict's heading, and the sentence after it.
fn verdict(tab: BrowserTab) -> List<Text> { tab.texts(css(".verdict :is(h2, h2 + p)")) }

test "a place that walls off the door is still taken, with a warning until there's 60 cm" {
  tab = open_room("{four_seats}-room-348-400-left-0-back-0-door-back-100-80")
  tab.click("Find a place")
  expect gaps(tab) == "left 0, back 90"
  for width in ["348", "407"] {
    enter(tab, "Width in cm", width)
    expect verdict(tab) == ["It fits.", cuts] and warnings(tab) == [cuts, cuts, cuts]
  }

  tab.click("Find a place")
  expect tab.is_visible("It already fits where it is.")
  enter(tab, "Width in cm", "408")
  expect verdict(tab) == ["It fits.", reminder] and warnings(tab).is_empty()
}

test "a sofa cuts the room only with 60 cm behind it, and is measured with recliners shut" {
  (link, sentence) = each<(Text, Text)>(
    ("{four_seats}-room-348-400-left-0-back-59", reminder),
    ("{four_seats}-room-348-400-left-0-back-60", cuts),
    (
      "/?sofa=0-oak-0-nokit-oat-left_arm-seat-recliner-right_arm-room-400-180-left-100-back-0",
      reminder,
    ),
    ("/?sofa=0-oak-0-nokit-oat-left_arm-seat-recliner-right_arm-room-200-216-left-0-back-36", cuts),
  )
  expect verdict(open_room(link)) == ["It fits.", sentence]
}

test "a narrow way in is warned of before the room is, and only the plan marks it" {
  sofa = "6-oak-2-nokit-oat-left_arm-lounger-seat-corner-seat-lounger-right_arm"
  closed_in =
    "This sofa has to be climbed into. Its way in is 11 cm, and it takes 60 cm to walk in."
  tab = open_room("/?sofa={sofa}-room-282-402-left-0-back-60")
  expect warnings(tab) == [closed_in, cuts, closed_in, cuts, closed_in, cuts]
  tab.click("Review order")
  expect tab.texts(css(".plan .way-in text")) == ["11 cm"]
  expect tab.is_visible(css(".room-sketch")) and tab.count(css(".room-sketch .way-in")) == 0
  tab.click("Close")
  enter(tab, "Depth in cm", "401")
  expect warnings(tab) == [closed_in, closed_in, closed_in]
  enter(tab, "Width in cm", "281")
  tab.click("Build")
  expect tab.texts(css(".alert"))
    == [closed_in, "This sofa doesn't fit the room. It meets the right wall."]
}

// Floor on both sides of a sofa is one room only if there's a way round one of its ends.
test "whichever gaps are too narrow, Room warns just when there's floor that can't be reached" {
  set_time_limit(120s)
  tab = open_tab("/")
  for number in 0..16 {
    [left, right, back, front] = [1, 2, 4, 8].map(bit => 59 + number / bit % 2) else panic("four")
    room = "{left + 348 + right}-{back + 96 + front}-left-{left}-back-{back}"
    tab.visit("{four_seats}-room-{room}")
    tab.click("Room")
    is_cut_off = (min(back, front) == 60 and max(left, right) < 60)
      or (min(left, right) == 60 and max(back, front) < 60)
    expect verdict(tab) == ["It fits.", if is_cut_off { cuts } else { reminder }]
  }
}

test "only Room says that a sofa with no room of its own cuts it, and never of one that clashes" {
  tab = open_tab("/")
  tab.store(:local, "room", `{"width":316,"depth":180}`)
  tab.visit("{four_seats}-room-348-400-left-0-back-60-pillar-0-60-1-1")
  tab.click("Room")
  expect verdict(tab) == ["It doesn't fit."] and not warnings(tab).has(cuts)
  tab.visit("/?sofa=2-oak-0-nokit-oat-left_arm-seat-right_arm")
  tab.click("Room")
  expect verdict(tab) == ["It fits.", reminder]
  tab.store(:local, "room", `{"width":316,"depth":179}`)
  expect verdict(tab) == ["It fits.", cuts] and warnings(tab).is_empty()
}

test "on a laptop, either sentence shows with no scrolling, even in a trial after Find a place" {
  tab = open_tab("/")
  tab.click("Mirror")
  long_row = "0-oak-2-nokit-oat-left_arm{"-seat".repeat(20)}-right_arm"
  (width, sentence) = each((1564, cuts), (3000, reminder))
  tab.visit("/?sofa={long_row}-room-{width}-3000-right-3000-front-3000-radiator-0-0-100-1000")
  tab.resize(1280, 800)
  tab.click("Room")
  tab.scroll_by(css(".verdict"), 0.0, 2000.0)
  tab.click("Find a place")
  (line, box) = (tab.bounding_box(css("p", text: sentence)), tab.bounding_box(css(".verdict")))
  expect box.y <= line.y and line.y + line.height <= min(box.y + box.height, 800.0)
  expect tab.bounding_box(css(".masthead")).y >= 0.0
}
