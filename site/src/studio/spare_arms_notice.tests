import test_tabs { BrowserTab, css, open_tab, wait }
import ../views/helpers { NoGraphics, open_saved, price, saved_code, shows_trial }
import ../views/turntable { Graphics }

with test_tabs, Graphics = NoGraphics {}

const notice = "The two spare arms have left the order, since this sofa can't be split."
const splittable_code = "0-oak-2-kit-oat-left_arm-seat-seat-seat-seat-right_arm"

// It was saved when it could still be split.
const hooked_code = "0-oak-2-kit-oat-left_arm-corner-wedge-seat-seat-right_arm"

// Counts the notices, and lets them go.
fn notices(tab: BrowserTab) -> Int {
  count = tab.count(css(".toast"), showing: notice)
  wait(6s)
  count
}

test "removing the fourth seat says that the arms have gone, and only Undo brings them back" {
  tab = open_tab("/?sofa={splittable_code}")
  expect price(tab) == "$3,276" and notices(tab) == 0
  for control in ["4 Seat", "Remove"] { tab.click(control) }
  expect price(tab) == "$2,224" and notices(tab) == 1
  tab.click("Undo")
  expect price(tab) == "$3,276" and notices(tab) == 0
  for control in ["4 Seat", "Remove"] { tab.click(control) }
  expect notices(tab) == 1
  tab.click("Add seat at the right end")
  expect price(tab) == "$2,810" and notices(tab) == 0
  tab.click("Undo")
  expect price(tab) == "$2,224" and notices(tab) == 0
}

test "a link or a saved design that loses the arms says so once" {
  (saved, address) = each<(Str, Text)>(
    (splittable_code, "/?sofa={hooked_code}"),
    (hooked_code, "/"),
    (hooked_code, "/?sofa={hooked_code}"),
  )
  tab = open_saved(saved, address)
  expect price(tab) == "$3,178" and notices(tab) == 1
  for control in ["Mirror", "Undo"] { tab.click(control) }
  expect notices(tab) == 0
}

test "a saved design says so at each opening, even beside a damaged link, until it's changed" {
  tab = open_saved(hooked_code)
  expect price(tab) == "$3,178" and notices(tab) == 1
  tab.reload()
  expect notices(tab) == 1
  tab.visit("/?sofa=nonsense")
  expect tab.has_text(css(".toast"), "That link doesn't describe a sofa.") and notices(tab) == 1
  for control in ["Covers and legs", "Brass"] { tab.click(control) }
  expect price(tab) == "$3,325"
  tab.reload()
  expect price(tab) == "$3,325" and notices(tab) == 0
}

test "in a trial, the edit and its Redo say so, and keeping the sofa doesn't" {
  lounger_code = "0-oak-0-nokit-oat-left_arm-lounger-right_arm"
  tab = open_saved(lounger_code, "/?sofa={splittable_code}")
  for control in ["4 Seat", "Remove"] { tab.click(control) }
  expect shows_trial(tab) and price(tab) == "$2,224" and notices(tab) == 1
  for control in ["Keep this sofa", "Undo", "Undo"] {
    tab.click(control)
    expect notices(tab) == 0
  }

  expect shows_trial(tab) and price(tab) == "$3,276" and saved_code(tab) == lounger_code
  tab.click("Redo")
  expect notices(tab) == 1
  tab.click("Redo")
  expect not shows_trial(tab) and price(tab) == "$2,224" and notices(tab) == 0
}

test "a link says so as it opens, and not again at its Redo" {
  tab = open_saved(splittable_code, "/?sofa={hooked_code}")
  expect notices(tab) == 1
  for control in ["Undo", "Redo"] { tab.click(control) }
  expect price(tab) == "$3,178" and notices(tab) == 0
}

test "a saved design that's behind a trial says so when it's first shown" {
  tab = open_saved(hooked_code, "/?sofa={splittable_code}")
  expect price(tab) == "$3,276" and notices(tab) == 0
  (undoes_keep, reloads) = each((false, false), (true, false), (true, true))
  if undoes_keep {
    for control in ["Keep this sofa", "Undo"] { tab.click(control) }
  }

  if reloads { tab.reload() }
  tab.click("Back to my sofa")
  expect price(tab) == "$3,178" and notices(tab) == 1
}

test "a design that an older page saves in another tab says so too" {
  tab = open_saved(splittable_code)
  tab.store(:local, "design", hooked_code)
  expect price(tab) == "$3,178" and notices(tab) == 1
}

test "finishing an end from the order says so there" {
  tab = open_tab("/?sofa=0-oak-2-kit-oat-left_arm-corner-wedge-seat-seat")
  tab.hover("Arm at the right end")
  expect tab.is_visible("This is a preview.") and notices(tab) == 0
  for control in ["Review order", "Add a right arm"] { tab.click(control) }
  expect tab.texts(css(".total")) == ["Total $3,178"] and notices(tab) == 1
}

test "a refused edit, unticking the arms and Start from say nothing of them" {
  tab = open_tab("/?sofa=0-oak-2-kit-oat-left_arm-recliner-seat-recliner-seat-right_arm")
  for control in ["2 Seat", "Change to corner"] { tab.click(control) }
  expect tab.has_text(css(".toast"), "would collide") and notices(tab) == 0
  for controls in [["Split", "Order the two arms now, for $466"], ["Start from", "Loveseat"]] {
    for control in controls[..] + ["Undo", "Redo", "Undo"] { tab.click(control) }
    expect notices(tab) == 0
  }
}

// Each is the controls that make one change.
fn changes() -> List<List<Text>> {
  second_seat = css(".chain li:nth-child(3) .link-in-chain")
  var all: List<List<Text>> = [["Mirror"], [second_seat, "Remove"]]
  for kind in ["corner", "lounger"] {
    all += [[second_seat, "Change to {kind}"], ["Add {kind} at the left end"]]
  }

  for ending in ["Arm", "Panel", "Open"] { all.push(["{ending} at the right end"]) }
  all
}

fn has_arms(tab: BrowserTab) -> Bool {
  (saved_code(tab) else panic("it's saved")).contains("-kit-")
}

test "any change, or its Redo, gives the notice just when the arms leave the order" {
  set_time_limit(240s)
  start = "0-oak-2-kit-oat-left_arm-" + each(
    "seat-seat-seat-seat-right_arm",
    "corner-seat-seat-seat-right_arm",
    "corner-wedge-seat-seat",
  )
  tab = open_saved(start)
  var losses = 0
  for controls in changes() {
    tab.store(:local, "design", start)
    for control in controls { tab.press_in(control, "enter") }
    expect notices(tab) == Int(not has_arms(tab))
    if has_arms(tab) { continue }
    losses += 1
    for (control, count) in [("Undo", 0), ("Redo", 1)] {
      tab.press_in(control, "enter")
      expect notices(tab) == count and has_arms(tab) == (count == 0)
    }
  }

  expect losses > 0
}
