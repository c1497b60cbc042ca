// The design that's on the page, and the ways to change it.
import storage
import extra/undo { History }
import widgets/dialog
import widgets/menus
import widgets/toasts
import ./rules/catalog { Finish }
import ./rules/code
import ./rules/design { Design }
import ./rules/edits { Edit }
import ./rules/piece { Posture }
import ./rules/starters { Starter }
import ./rules/step as steps { Step }
import ./studio/address
import ./studio/previewing

pub table Topic | label: Str {
  build         | "Build"
  covers        | "Covers and legs"
  room          | "Room"
  split         | "Split"
}

live saved = storage.slot(
  "design",
  "",
  from_text: checked_code,
  to_text: plain_code,
  on.outside_change: follow_other_tab(),
)

var step: Step = Step.keeping(code.parse(@saved.value) else Starter.family.design())

// The save's own code, if opening it drops the spare arms, until the user has been told.
var untold: Text? = untold_in(@saved.value)

pub var history = History<Step>.new()
pub var posture = Posture.reclined
pub var topic = Topic.build

pub live current = @step.design
pub live is_on_trial = @step.is_trial
pub live shows_other_room = @step.shows_other_room()
pub live sofa = @current.sofa
pub live halves = if @topic == :split { @current.split() } else { none }
pub live shown = @halves?.pulled_apart() else @sofa.pieces

pub fn set_reclined(is_reclined: Bool) {
  @posture = if is_reclined { :reclined } else { :upright }
}

pub fn turn_to(next: Topic) {
  @topic = next
  previewing.consider(none)
}

// Makes the change, or shows what's in the way.
pub fn apply(change: Edit) {
  next = @current.edited(change) catch _ { return previewing.explain_refusal(change) }
  commit(@step.edited_to(next))
}

// For any change that isn't an Edit.
pub fn change_to(next: Design) { commit(@step.changed_to(next)) }

pub action start_from(starter: Starter) {
  skip if running

  if @step.shows_own() {
    is_agreed = await dialog.confirm(
      "Replace your sofa?",
      detail: "This browser keeps one design, so “{starter.label}” would be saved in place of yours.",
      accept: "Replace it",
      is_destructive: true,
    )
    if not is_agreed { return }
  }

  change_to(starter.design().with_room(@current.room))
}

pub fn choose_legs(legs: Finish) { change_to(@current.with_legs(legs)) }

pub fn choose_cut(cut: Int) { change_to(@current.with_cut(cut)) }

pub fn order_spare_arms(has_spare_arms: Bool) {
  change_to(@current.with_spare_arms(has_spare_arms))
}

pub fn mirror() { change_to(@current.mirrored()) }

pub fn keep_trial() { advance(Step.keeping(@current)) }

pub fn drop_trial() { advance(Step.keeping(@step.kept)) }

pub fn go_back() {
  before = @step
  if @history.undo(edit @step) { settle(before) }
}

pub fn go_forward() {
  before = @step
  if @history.redo(edit @step) { settle(before, drops_spare_arms: @step.drops_spare_arms) }
}

// A change that leaves the design as it was isn't a step of Undo.
fn commit(next: Step) {
  if next.design == @current { previewing.consider(none) } else { advance(next) }
}

fn advance(next: Step) {
  before = replace(edit @step, next)
  @history.record(before)
  settle(before, drops_spare_arms: @step.drops_spare_arms)
}

// A trial writes to the save only to undo Keep.
fn settle(before: Step, drops_spare_arms: Bool = false) {
  leave_old_design()
  tell_of_spare_arms(drops_spare_arms)
  if not @is_on_trial or @step.kept != before.kept {
    @saved.set(untold_code_of(@step.kept) else code.write(@step.kept))
  }
}

// The notice says "this sofa", so one for the saved design waits until that's on the page.
fn tell_of_spare_arms(is_lost: Bool) {
  shows_untold = untold_code_of(@current) is not none
  if shows_untold { @untold = none }
  if is_lost or shows_untold {
    toasts.show(
      "The two spare arms have left the order, since this sofa can't be split.",
      kind: :warning,
    )
  }
}

fn untold_in(text: Str) -> Text? {
  if code.drops_spare_arms(text) { text } else { none }
}

fn untold_code_of(design: Design) -> Text? {
  if code.parse(try @untold) == design { @untold } else { none }
}

// An open menu, or a change that was being considered, may name a piece that has now gone.
fn leave_old_design() {
  menus.close_menu()
  previewing.consider(none)
  address.keep_up_with(@step)
}

fn checked_code(text: Str) -> Text? {
  if code.parse(text) is none { none } else { text }
}

fn plain_code(text: Text) -> Text { text }

// Undo is cleared, or it would erase the other tab's work. If the save has been erased or damaged,
// the page has the only copy of the design, and holds on to it.
fn follow_other_tab() {
  theirs = code.parse(@saved.value) else return
  before = replace(edit @step, Step.keeping(theirs))
  @history.clear()

  // A question that's still open was about the design that has just gone.
  start_from.stop()
  look_at(before.following(theirs))
  leave_old_design()
  @untold = untold_in(@saved.value)
  tell_of_spare_arms(is_lost: false)
}

// It saves nothing, and Undo goes from there to the saved design.
fn look_at(next: Step) { @history.change(edit @step, it => it = next) }

task open_link {
  if @saved.is_unreadable {
    toasts.show("Your saved sofa couldn't be read.", kind: :warning)
  }

  text = address.linked_code() else return tell_of_spare_arms(is_lost: false)
  if code.parse(text) is some(linked) {
    look_at(@step.showing_link(linked))
  } else {
    toasts.show("That link doesn't describe a sofa.", kind: :warning)
  }

  tell_of_spare_arms(is_lost: code.drops_spare_arms(text))
}
