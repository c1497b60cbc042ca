// When the page says that the spare arms have left the order.
import widgets/toasts
import ../rules/code { Parsed }
import ../rules/design { Design }
import ../rules/step { Step }

// What has just brought a design onto the page.
pub type Occasion = change | undo | redo | link(Parsed) | save

// The save, if it drops the spare arms and the user hasn't been told. The notice says "this sofa",
// so it waits while a link or a trial hides that design.
var owed: Parsed? = none

pub fn note_save(saved: Parsed) {
  @owed = if saved.drops_spare_arms { saved } else { none }
}

pub fn owed_code_for(design: Design) -> Text? {
  if @owed?.design == design { @owed?.text } else { none }
}

pub fn give_if_due(shown: Step, occasion: Occasion) {
  is_owed = @owed?.design == shown.design
  if is_owed { @owed = none }
  is_due = is_owed or match occasion {
    :change | :redo => shown.drops_spare_arms
    :link(linked) => linked.drops_spare_arms
    :undo | :save => false
  }

  if is_due {
    toasts.show(
      "The two spare arms have left the order, since this sofa can't be split.",
      kind: :warning,
    )
  }
}
