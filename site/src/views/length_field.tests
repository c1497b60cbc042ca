import random
import test_tabs { BrowserTab, css }
import ./helpers { NoGraphics, gaps, open_room, open_saved, saved_code, the_l }
import ./turntable { Graphics }

with test_tabs, Graphics = NoGraphics {}

fn open_narrow_room() -> BrowserTab {
  tab = open_room("{the_l}-room-250-350-left-0-back-0")
  tab.type("Width in cm", "400")
  tab.press("enter")
  tab
}

test "Ctrl+Z in a field drops what's typed, and with nothing typed it undoes the last step" {
  tab = open_narrow_room()
  tab.press("ctrl+z")
  expect tab.value("Width in cm") == "250" and tab.is_visible("It's 24 cm too wide.")
  tab.press("ctrl+shift+z")
  expect tab.value("Width in cm") == "400" and tab.is_visible("It fits.")
  tab.type("Width in cm", "300")
  tab.press("ctrl+z")
  expect tab.value("Width in cm") == "400" and tab.is_focused("Width in cm")
  tab.press("tab")
  expect tab.is_visible("Wall to wall, there's 126 cm to spare across.")
}

test "a field shows the number that was entered, and Ctrl+Shift+Z waits for new typing to go" {
  tab = open_room("{the_l}-room-250-350-left-0-back-0")
  tab.type("Width in cm", "0400")
  tab.press("enter")
  expect tab.value("Width in cm") == "400"
  tab.press("ctrl+z")
  tab.type("Width in cm", "260")
  tab.press("ctrl+shift+z")
  expect tab.value("Width in cm") == "260" and tab.is_visible("It's 24 cm too wide.")
  tab.press("ctrl+z")
  expect tab.value("Width in cm") == "250"
  tab.press("ctrl+shift+z")
  expect tab.value("Width in cm") == "400" and tab.is_visible("It fits.")
}

// Returns where the finger is, in pixels from the plan's corner.
fn press_the_corner(tab: BrowserTab) -> (F64, F64) {
  (piece, plan) =
    (tab.bounding_box(css(".plan [data-kind=corner]")), tab.bounding_box(css(".plan")))
  (x, y) = (piece.x - plan.x + piece.width / 2.0, piece.y - plan.y + piece.height / 2.0)
  tab.finger_down(css(".plan"), x, y)
  (x, y)
}

test "a finger on the sofa enters what's typed, and goes on to drag it" {
  tab = open_narrow_room()
  tab.resize(360, 740)
  tab.type("Width in cm", "250")
  (x, y) = press_the_corner(tab)
  expect tab.is_visible("It's 24 cm too wide.") and tab.is_visible("It doesn't fit.")
  tab.finger_move(css(".plan"), x, y + 100.0)
  tab.finger_up()
  expect tab.value("Width in cm") == "250" and gaps(tab) == "left 0, front 0"
  tab.press("ctrl+z")
  expect tab.value("Width in cm") == "250" and gaps(tab) == "left 0, back 0"
}

test "a finger on the plan's margin refuses a bad entry as usual" {
  tab = open_narrow_room()
  tab.type("Width in cm", "25")
  tab.finger_down(css(".plan"), 20.0, 100.0)
  expect tab.has_text(css(".toast"), "The room's width must be a whole number from 100 to 3000 cm.")
  expect tab.value("Width in cm") == "400"
}

// They're in the order of a room's code.
const fields: List<Text> = [
  "Width in cm", "Depth in cm", "Gap in cm from the left wall", "Gap in cm from the back wall",
  "From back, door A", "Width, door A", "From left, table B", "From back, table B",
  "Width, table B", "Depth, table B",
]

fn code_for(cm: [Int]) -> Text {
  "0-oak-0-nokit-oat-seat-room-{cm[0]}-{cm[1]}-left-{cm[2]}-back-{cm[3]}"
    + "-door-left-{cm[4]}-{cm[5]}-table-{cm[6]}-{cm[7]}-{cm[8]}-{cm[9]}"
}

type Act = type_number | type_junk | enter | undo | redo | touch_plan | click_plan | other_tab_saves

// Each step of Undo has a number for each field. `typed` is in the field that was last chosen.
data Model { steps: List<List<Int>>, at: Int = 0, field: Int = 0, typed: Text? = none }

fn Model.enter(edit self) {
  var next = copy @steps[@at]
  next[@field] = @typed.take()?.to_int() else return
  @at += 1
  @steps = @steps[..@at].list() + [next]
}

// `number` has never been used, and any field takes it, with 400 added for a wall.
fn Model.perform(edit self, act: Act, field: Int, number: Int, tab: BrowserTab) {
  cm = if field < 2 { 400 + number } else { number }
  match act {
    :type_number | :type_junk => {
      text = if act == :type_number { "{cm}" } else { "{cm}x" }
      tab.type(fields[field], text)
      if field != @field { @enter() }
      (@field, @typed) = (field, some(text))
    }
    :enter => {
      tab.press("enter")
      @enter()
    }
    :undo => {
      tab.press("ctrl+z")
      if @typed.take() is none { @at = max(@at - 1, 0) }
    }
    :redo => {
      tab.press("ctrl+shift+z")
      if @typed is none { @at = min(@at + 1, @steps.size - 1) }
    }
    :touch_plan => {
      tab.finger_down(css(".plan"), 20.0, 100.0)
      tab.cancel_touch()
      @enter()
    }
    :click_plan => {
      tab.point_at(css(".plan"), 20.0, 100.0)
      tab.pointer_down()
      tab.pointer_up()
      @enter()
    }
    :other_tab_saves => {
      theirs = @steps[@at].map(length => length + 20)
      tab.store(:local, "design", code_for(theirs))
      (@steps, @at) = ([theirs], 0)
    }
  }
}

test "whatever is pressed, each field shows the design's number unless it's being typed in" {
  set_time_limit(240s)
  var model = Model { steps: [[700, 800, 1, 1, 1, 1, 1, 1, 1, 1]] }, chance = random.new(each(0..6))
  tab = open_saved(code_for(model.steps[0]))
  tab.click("Room")
  tab.focus(fields[0])
  for number in 2..20 {
    act = if chance.below(4) == 0 { Act.type_number } else { Act.all[chance.below(Act.all.size)] }
    model.perform(act, chance.below(fields.size), number, tab)
    var shown = model.steps[model.at].map(cm => "{cm}")
    if model.typed is some(text) { shown[model.field] = text }
    expect fields.map(field => tab.value(field)) == shown
    expect saved_code(tab) == code_for(model.steps[model.at])
  }
}

test "Ctrl+Z goes on undoing after a number is typed again unchanged, or its field has gone" {
  tab = open_narrow_room()
  for control in ["Add an obstacle", "Door"] { tab.click(control) }
  tab.type("Width, door A", "80")
  for key in ["enter", "ctrl+z"] { tab.press(key) }
  expect tab.count(css(".obstacles li")) == 0 and tab.value("Width in cm") == "400"
  tab.press("ctrl+z")
  expect tab.value("Width in cm") == "250"
}
