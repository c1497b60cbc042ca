// Bringing in a design from outside: as the page opens, and when another tab saves.
import widgets/toasts
import ../rules/code { Parsed }
import ../studio
import ./address
import ./saving
import ./spare_arms_notice

// The studio starts with the saved design, and any link is shown over that.
task open_page {
  if saving.is_unreadable {
    toasts.show("Your saved sofa couldn't be read.", kind: :warning)
  }

  if saving.saved is some(saved) { spare_arms_notice.note_save(saved) }
  if read_link() is some(linked) {
    studio.show_link(linked.design)
    spare_arms_notice.give_if_due(studio.step, :link(linked))
  } else {
    spare_arms_notice.give_if_due(studio.step, :save)
  }
}

// It tells the user of a link that's damaged.
fn read_link() -> Parsed? {
  linked = code.parse(try address.linked_code())
  if linked is none {
    toasts.show("That link doesn't describe a sofa.", kind: :warning)
  }

  linked
}

// If the save has been erased or damaged, the page has the only copy of the design, and holds on
// to it.
pub fn follow_other_tab() {
  theirs = saving.saved else return
  spare_arms_notice.note_save(theirs)
  studio.follow(theirs.design)
  spare_arms_notice.give_if_due(studio.step, :save)
}
