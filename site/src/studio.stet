// The design that's on the page, the ways to change it, and Undo. Every change ends in `settle`.
// A design that comes from a link or from the save is brought in by studio/loading.stet.
import extra/undo { History }
import widgets/dialog
import widgets/menus
import ./rules/catalog { Finish }
import ./rules/design { Design }
import ./rules/edits { Edit }
import ./rules/piece { Posture }
import ./rules/starters { Starter }
import ./rules/step as steps { Step }
import ./studio/address
import ./studio/previewing
import ./studio/saving
import ./studio/spare_arms_notice { Occasion }

pub table Topic | label: Str {
  build         | "Build"
  covers        | "Covers and legs"
  room          | "Room"
  split         | "Split"
}

pub var step: Step = Step.keeping(saving.saved?.design else Starter.family.design())

pub var history = History<Step>.new()
pub var posture = Posture.reclined
pub var topic = Topic.build

pub live current = @step.design
pub live is_on_trial = @step.is_trial
pub live shows_other_room = @step.shows_other_room()
pub live sofa = @current.sofa
pub live halves = if @topic == :split { @current.split() } else { none }
pub live shown = @halves?.pulled_apart() else @sofa.pieces

pub fn set_reclined(is_reclined: Bool) {
  @posture = if is_reclined { :reclined } else { :upright }
}

pub fn turn_to(next: Topic) {
  @topic = next
  previewing.consider(none)
}

// Makes the change, or shows what's in the way.
pub fn apply(change: Edit) {
  next = @current.edited(change) catch _ { return previewing.explain_refusal(change) }
  commit(@step.edited_to(next))
}

// For any change that isn't an Edit.
pub fn change_to(next: Design) { commit(@step.changed_to(next)) }

pub action start_from(starter: Starter) {
  skip if running

  if @step.shows_own() {
    is_agreed = await dialog.confirm(
      "Replace your sofa?",
      detail: "This browser keeps one design, so “{starter.label}” would be saved in place of yours.",
      accept: "Replace it",
      is_destructive: true,
    )
    if not is_agreed { return }
  }

  change_to(starter.design().with_room(@current.room))
}

pub fn choose_legs(legs: Finish) { change_to(@current.with_legs(legs)) }

pub fn choose_cut(cut: Int) { change_to(@current.with_cut(cut)) }

pub fn order_spare_arms(has_spare_arms: Bool) {
  change_to(@current.with_spare_arms(has_spare_arms))
}

pub fn mirror() { change_to(@current.mirrored()) }

pub fn keep_trial() { advance(Step.keeping(@current)) }

pub fn drop_trial() { advance(Step.keeping(@step.kept)) }

pub fn go_back() {
  before = @step
  if @history.undo(edit @step) { settle(before, :undo) }
}

pub fn go_forward() {
  before = @step
  if @history.redo(edit @step) { settle(before, :redo) }
}

// A change that leaves the design as it was isn't a step of Undo.
fn commit(next: Step) {
  if next.design == @current { previewing.consider(none) } else { advance(next) }
}

fn advance(next: Step) {
  before = replace(edit @step, next)
  @history.record(before)
  settle(before, :change)
}

// The notice comes before the save, since what's written depends on whether one is still owed.
fn settle(before: Step, occasion: Occasion) {
  leave_old_design()
  spare_arms_notice.give_if_due(@step, occasion)
  saving.save_if_due(@step, before)
}

// An open menu, or an edit that was being considered, may name a piece that has now gone.
fn leave_old_design() {
  menus.close_menu()
  previewing.consider(none)
  address.keep_up_with(@step)
}

pub fn show_link(linked: Design) { look_at(@step.showing_link(linked)) }

// Another tab has saved `theirs`. Undo is cleared, or it would erase that tab's work.
pub fn follow(theirs: Design) {
  before = replace(edit @step, Step.keeping(theirs))
  @history.clear()

  // A question that's still open was about the design that has just gone.
  start_from.stop()
  look_at(before.following(theirs))
  leave_old_design()
}

// It saves nothing, and Undo goes from there to the saved design.
fn look_at(next: Step) { @history.change(edit @step, it => it = next) }
