// The edit that the plan shows before it's made, or for a while after it's refused.
import widgets/toasts
import ../rules/edits { Edit }
import ../rules/preview as previews { Preview }
import ../studio

// The edit whose button has the pointer or the focus, or that has just been refused.
var considered: Edit? = none

pub live preview = @considered.map(change => Preview.of(studio.sofa, change))

pub fn consider(change: Edit?) {
  show_overlap.stop()
  @considered = change
}

// Says why an edit can't be made, and shows any pieces that are in each other's way.
pub fn explain_refusal(change: Edit) {
  refused = Preview.of(studio.sofa, change)
  if refused.refusal() is some(reason) { toasts.show(reason, kind: :warning) }
  if refused.flaw is some(:overlap(_, _)) { show_overlap(change) }
}

action show_overlap(change: Edit) {
  restart if running

  @considered = change
  await sleep(4s)
  @considered = none
}
