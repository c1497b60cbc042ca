// The design that's on the page, and the ways to change it.
import extra/undo { History }
import widgets/toasts
import ./rules/design { Design }
import ./rules/edits { Edit }
import ./rules/piece { Posture }
import ./rules/preview { Preview }
import ./rules/starters { Starter }

pub var current: Design = Starter.family.design()
pub var history = History<Design>.new()
pub var posture = Posture.reclined

// The change whose button has the pointer or the focus.
var considered: Edit? = none

pub live sofa = @current.sofa
pub live previewed = @considered.map(change => Preview.of(@sofa, change))

pub fn set_reclined(is_reclined: Bool) {
  @posture = if is_reclined { :reclined } else { :upright }
}

pub fn consider(change: Edit?) { @considered = change }

// Makes the change, or shows what's in the way.
pub fn apply(change: Edit) {
  next = @current.edited(change) catch _ {
    @considered = change
    if @previewed?.refusal() is some(reason) { toasts.show(reason, kind: :warning) }
    return
  }

  commit(next)
}

pub fn start_from(starter: Starter) { commit(starter.design()) }

pub fn mirror() { commit(@current.mirrored()) }

pub fn go_back() {
  if @history.undo(edit @current) { settle() }
}

pub fn go_forward() {
  if @history.redo(edit @current) { settle() }
}

fn commit(next: Design) {
  if next != @current { @history.record(@current) }
  @current = next
  settle()
}

// A change that was being considered may name a piece that has now gone.
fn settle() { @considered = none }
