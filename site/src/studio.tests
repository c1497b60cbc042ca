import random
import test_tabs { BrowserTab, css, open_tab }
import ./views/helpers {
  NoGraphics, copied_link, drawn, enter, gaps, listed_clashes, open_saved, open_the_l, open_with,
  ordered_parts, saved_code, shows_trial, the_door, the_l, warnings,
}
import ./views/turntable { Graphics }

with test_tabs, Graphics = NoGraphics {}

test "the design is still there after a reload, and so is an Undo" {
  tab = open_with("Loveseat")
  tab.click("Add wedge at the right end")
  tab.click("Add seat at the right end")
  tab.click("Undo")
  tab.reload()
  expect drawn(tab) == "left_arm seat seat wedge right_arm"
}

test "a Redo is saved too" {
  tab = open_with("Loveseat")
  for control in ["Add wedge at the right end", "Undo", "Redo"] { tab.click(control) }
  tab.reload()
  expect drawn(tab) == "left_arm seat seat wedge right_arm"
}

test "a link gives a partner the same order" {
  tab = open_with("Serpentine")
  tab.click("Mirror")
  expect ordered_parts(open_tab(copied_link(tab), browser: "phone")) == ordered_parts(tab)
}

test "a link replaces a saved starter only once it's changed" {
  tab = open_with("Loveseat")
  tab.visit("/?sofa=0-oak-0-nokit-oat-lounger")
  tab.click("Open at the left end")
  expect drawn(tab) == "lounger"
  tab.visit("/")
  expect drawn(tab) == "left_arm seat seat right_arm"
  tab.visit("/?sofa=0-oak-0-nokit-oat-lounger")
  tab.click("Arm at the left end")
  expect tab.address() == "/" and drawn(open_tab("/")) == "left_arm lounger"
  for _ in 0..2 { tab.click("Undo") }
  expect drawn(tab) == "left_arm seat seat right_arm"
}

test "mirroring a symmetrical loveseat from a link changes nothing, so the saved design is kept" {
  tab = open_with("Classic L")
  tab.visit("/?sofa=0-oak-0-nokit-oat-left_arm-seat-seat-right_arm")
  tab.click("Mirror")
  tab.visit("/")
  expect drawn(tab) == "left_arm seat seat corner seat seat seat right_arm"
}

test "a damaged link or a damaged save is reported" {
  tab = open_saved("nonsense", "/?sofa=0-oak-0-nokit-oat-recliner-corner-recliner")
  expect tab.has_text(css(".toast"), "That link doesn't describe a sofa.")
  expect tab.has_text(css(".toast"), "Your saved sofa couldn't be read.")
  expect drawn(tab) == "left_arm lounger wedge seat recliner corner seat right_arm"
}

test "two tabs work on one design, and neither undoes the other's work" {
  first = open_with("Loveseat")
  second = open_tab("/")
  second.click("Add corner at the left end")
  expect first.is_disabled("Undo")
  first.click("Panel at the right end")
  expect drawn(first) == "left_arm corner seat seat right_panel" and drawn(second) == drawn(first)
}

test "comparing a link's design with the saved one, by Undo and Redo, keeps the saved one" {
  tab = open_with("Loveseat")
  tab.visit("/?sofa=0-oak-0-nokit-oat-lounger")
  for control in ["Undo", "Redo"] { tab.click(control) }
  expect drawn(tab) == "lounger"
  tab.visit("/")
  expect drawn(tab) == "left_arm seat seat right_arm"
}

test "undoing the only change to a link's design brings back the saved one" {
  tab = open_with("Loveseat")
  tab.visit("/?sofa=0-oak-0-nokit-oat-lounger")
  for control in ["Arm at the left end", "Undo"] { tab.click(control) }
  tab.visit("/")
  expect drawn(tab) == "left_arm seat seat right_arm"
}

test "a link's design stays on the page while another tab works on the saved one" {
  own = open_with("Loveseat")
  linked = open_tab("/?sofa=0-oak-0-nokit-oat-lounger")
  own.click("Panel at the left end")
  expect drawn(linked) == "lounger"
  linked.click("Undo")
  expect drawn(linked) == "left_panel seat seat right_arm"
}

test "the design and its Undo outlast a save that's erased or damaged from outside" {
  tab = open_with("Loveseat")
  tab.store(:local, "design", each(some("0-oak-0-nokit-oat-ottoman"), none))
  expect drawn(tab) == "left_arm seat seat right_arm" and tab.is_enabled("Undo")
}

fn open_three_seats() -> BrowserTab {
  tab = open_with("Loveseat")
  tab.press_in("Add seat at the right end", "enter")
  tab
}

const three_seats = "left_arm seat seat seat right_arm"

test "turning a link's sofa, and reloading, doesn't lose the user's own" {
  tab = open_three_seats()
  tab.visit("/?sofa=0-oak-0-nokit-oat-lounger")
  for control in ["Room", "Turn right"] { tab.click(control) }
  tab.reload()
  expect drawn(open_tab("/")) == three_seats
  expect drawn(tab) == "lounger" and tab.address() == "/?sofa=1-oak-0-nokit-oat-lounger"
}

// Its joint can't be used, so the page would write this code differently.
const hairpin_code = "0-oak-3-kit-oat-left_arm-seat-corner-corner-seat-seat-right_arm"
const hairpin = "/?sofa={hairpin_code}"
const mirrored_hairpin = "left_arm seat seat corner corner seat right_arm"

test "a trial outlasts a reload, and can be dropped or kept, and either undone" {
  tab = open_three_seats()
  tab.visit(hairpin)
  tab.click("Mirror")
  tab.reload()
  expect drawn(tab) == mirrored_hairpin and shows_trial(tab) and drawn(open_tab("/")) == three_seats
  tab.click("Back to my sofa")
  expect drawn(tab) == three_seats and not shows_trial(tab) and tab.address() == "/"
  tab.press("ctrl+z")
  expect drawn(tab) == mirrored_hairpin and shows_trial(tab)
  tab.click("Keep this sofa")
  expect drawn(open_tab("/")) == mirrored_hairpin and not shows_trial(tab) and tab.address() == "/"
  tab.click("Undo")
  expect drawn(tab) == mirrored_hairpin and shows_trial(tab) and drawn(open_tab("/")) == three_seats
}

test "a trial goes on through Start from, and through a design that's just like the user's own" {
  tab = open_three_seats()
  tab.visit(hairpin)
  for control in ["Start from", "Loveseat"] { tab.click(control) }
  for _ in 0..2 { tab.press_in("Add seat at the right end", "enter") }
  expect drawn(tab) == "left_arm seat seat seat seat right_arm" and shows_trial(tab)
  expect drawn(open_tab("/")) == three_seats
}

test "a change to a trial doesn't even rewrite an old save" {
  tab = open_saved(hairpin_code, "/?sofa=0-oak-0-nokit-oat-lounger-seat")
  for control in ["Mirror", "Undo", "Redo"] { tab.click(control) }
  expect saved_code(tab) == hairpin_code
}

test "a link to the user's own design isn't a trial, and nor is any link if they have none" {
  tab = open_three_seats()
  tab.visit("/?sofa={saved_code(tab) else panic("it's saved")}")
  expect drawn(tab) == three_seats and not shows_trial(tab)
  expect not shows_trial(open_tab(hairpin, browser: "phone"))
}

test "Start from asks before it replaces the user's own design, but not a starter" {
  tab = open_three_seats()
  for control in ["Start from", "Horseshoe"] { tab.click(control) }
  expect tab.is_visible("Replace your sofa?")
  if each(false, true) { tab.press("escape") } else { tab.click("Cancel") }
  expect drawn(tab) == three_seats
  tab.reload()
  expect drawn(tab) == three_seats
  for control in ["Start from", "Horseshoe", "Replace it"] { tab.click(control) }
  expect drawn(tab) == "left_panel seat wedge wedge seat wedge wedge seat right_panel"
  expect drawn(open_tab("/")) == drawn(tab)
  for control in ["Start from", "Classic L"] { tab.click(control) }
  expect not tab.is_visible("Replace your sofa?")
  expect drawn(tab) == "left_arm seat seat corner seat seat seat right_arm"
}

test "the question is withdrawn when another tab saves something newer" {
  tab = open_three_seats()
  for control in ["Start from", "Horseshoe"] { tab.click(control) }
  open_tab("/").click("Panel at the left end")
  expect not tab.is_visible("Replace your sofa?")
  expect drawn(tab) == "left_panel seat seat seat right_arm"
}

// A link's design is saved once it has been changed.
fn save_the_l() -> BrowserTab {
  tab = open_the_l(the_door)
  for _ in 0..2 { tab.click("Mirror") }
  tab
}

const two_seats = "/?sofa=0-oak-0-nokit-oat-left_arm-seat-seat-right_arm"

test "a link gives a partner the same room, place and clash" {
  link = copied_link(save_the_l())
  expect link == "{the_l}-room-400-350-left-0-back-0{the_door}"
  partner = open_tab(link, browser: "phone")
  partner.click("Room")
  expect partner.value("Width in cm") == "400" and partner.value("Depth in cm") == "350"
  expect gaps(partner) == "left 0, back 0"
  expect listed_clashes(partner) == ["The left arm meets door A."]
}

test "a link without a room is tried in the user's room and place" {
  tab = save_the_l()
  tab.visit(two_seats)
  tab.click("Room")
  expect shows_trial(tab) and tab.has_text(css(".trial"), "replaces your own sofa.")
  expect tab.value("Width in cm") == "400" and gaps(tab) == "left 0, back 0"
  expect tab.is_visible("It fits.")
  tab.click("Remove door A")
  tab.reload()
  tab.click("Room")
  expect tab.count(css(".obstacles li")) == 0 and tab.has_text(css(".trial"), "your room too")
  tab.click("Back to my sofa")
  expect listed_clashes(tab) == ["The left arm meets door A."]
  tab.visit(the_l)
  expect not shows_trial(tab)
}

test "a starter in a room is the user's own, and a link's room replaces theirs only if it's kept" {
  tab = open_with("Loveseat")
  tab.click("Room")
  enter(tab, "Width in cm", "600")
  trial = open_the_l(the_door)
  expect trial.has_text(css(".trial"), "Keeping it replaces your own sofa, and your room too.")
  expect trial.value("Width in cm") == "400" and tab.value("Width in cm") == "600"
  trial.click("Keep this sofa")
  expect tab.value("Width in cm") == "400"
  trial.click("Undo")
  expect tab.value("Width in cm") == "600"
}

test "Start from keeps the room and the gaps, and asks only about a sofa of the user's own" {
  tab = save_the_l()
  for control in ["Start from", "Classic L", "Replace it"] { tab.click(control) }
  expect tab.value("Width in cm") == "400" and gaps(tab) == "left 0, back 0"
  expect listed_clashes(tab) == ["The left arm meets door A.", "Seat 1 meets door A."]
  for control in ["Start from", "Loveseat"] { tab.click(control) }
  expect tab.is_visible("It fits.") and gaps(tab) == "left 0, back 0"
}

test "a link without a room moves into the room that another tab saves" {
  own = if each(false, true) { open_three_seats() } else { open_with("Loveseat") }
  linked = open_tab(two_seats)
  own.click("Room")
  enter(own, "Width in cm", "600")
  linked.click("Keep this sofa")
  expect own.value("Width in cm") == "600" and own.has_text(css(".price"), "2 seats")
}

test "a size that was saved before designs had rooms is used by Room alone, until it's changed" {
  old_save = "0-oak-3-nokit-oat-left_arm{"-seat".repeat(7)}-right_arm"
  tab = open_saved(old_save)
  tab.store(:local, "room", `{"width":450,"depth":380}`)
  tab.reload()
  tab.click("Room")
  expect tab.value("Width in cm") == "450" and tab.value("Depth in cm") == "380"
  expect gaps(tab) == "centered, back 0" and tab.is_visible("It doesn't fit.")
  expect copied_link(tab) == "/?sofa={old_save}" and warnings(tab).is_empty()
  enter(tab, "Width in cm", "460")
  expect copied_link(tab) == "/?sofa={old_save}-room-460-380-centered-0-back-0"
  misfit = "This sofa doesn't fit the room. It meets the left wall and the right wall."
  expect warnings(tab) == [misfit, misfit, misfit]
  tab.click("Undo")
  expect warnings(tab).is_empty()
  expect tab.value("Width in cm") == "450" and saved_code(tab) == old_save
}

type Act =
  | add_seat
  | undo
  | redo
  | reload
  | other_tab_saves
  | open_link
  | keep
  | go_home
  | start_over

// The kinds of the pieces that are on the page, and of those that are saved.
data Shown { seen: Text, kept: Text, is_trial: Bool = false }

data Model { steps: List<Shown>, at: Int }

// It's "A single seat", which is the only starter that the model can reach.
const single_seat = "seat"
const in_link = "lounger-seat-seat-seat"

fn code_for(kinds: Str) -> Text {
  cut = if kinds.split('-').list().size < 4 { 0 } else { 2 }
  "0-walnut-{cut}-nokit-oat-{kinds}"
}

fn Model.opened(seen: Str, kept: Str, stays_trial: Bool = false) -> Model {
  home = Shown { seen: kept, kept }
  if seen == kept and not stays_trial { return Model { steps: [home], at: 0 } }
  Model { steps: [home, Shown { seen, kept, is_trial: stays_trial or kept != single_seat }], at: 1 }
}

fn Model.push(edit self, next: Shown) {
  @at += 1
  @steps = @steps[..@at].list() + [next]
}

fn Model.change_to(edit self, seen: Str) {
  now = copy @steps[@at]
  if seen != now.seen {
    @push(if now.is_trial { Shown { ..now, seen } } else { Shown { seen, kept: seen } })
  }
}

fn Model.perform(edit self, act: Act, tab: BrowserTab) {
  Shown { seen, kept, is_trial } = copy @steps[@at]
  match act {
    :add_seat => {
      tab.press_in("Add seat at the right end", "enter")
      @change_to("{seen}-seat")
    }
    :undo => {
      tab.press("ctrl+z")
      @at = max(@at - 1, 0)
    }
    :redo => {
      tab.press("ctrl+shift+z")
      @at = min(@at + 1, @steps.size - 1)
    }
    :reload => {
      tab.reload()
      self = Model.opened(seen, kept)
    }
    :other_tab_saves => {
      theirs = "{kept}-recliner"
      tab.store(:local, "design", code_for(theirs))
      self =
        Model.opened(if seen == kept and not is_trial { theirs } else { seen }, theirs, is_trial)
    }
    :open_link => {
      tab.visit("/?sofa={code_for(in_link)}")
      self = Model.opened(in_link, kept)
    }
    :start_over => {
      for control in ["Start from", "A single seat"] { tab.press_in(control, "enter") }
      if kept != single_seat and not is_trial { tab.press_in("Replace it", "enter") }
      @change_to(single_seat)
    }
    :keep => if is_trial {
      tab.press_in("Keep this sofa", "enter")
      @push(Shown { seen, kept: seen })
    }
    :go_home => if is_trial {
      tab.press_in("Back to my sofa", "enter")
      @push(Shown { seen: kept, kept })
    }
  }
}

// Each run takes a browser some seconds, so it has a dozen seeds in place of a generated parameter.
fn expect_to_follow_the_model(kept: Str) {
  tab = open_saved(code_for(kept), "/?sofa={code_for(in_link)}")
  var model = Model.opened(in_link, kept), chance = random.new(each(0..12))
  for _ in 0..12 {
    model.perform(Act.all[chance.below(Act.all.size)], tab)
    now = model.steps[model.at]
    expect drawn(tab) == now.seen.replace("-", " ")
    expect shows_trial(tab) == now.is_trial
    expect saved_code(tab) == code_for(now.kept)
  }
}

test "after a link, the user's own design stays saved until they keep another" {
  set_time_limit(240s)
  expect_to_follow_the_model("seat-seat-seat-seat")
}

test "after a link, a saved starter gives way to the last design that was made and not undone" {
  set_time_limit(240s)
  expect_to_follow_the_model(single_seat)
}
