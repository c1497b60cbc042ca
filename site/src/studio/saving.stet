// The design that's saved in the browser, and when it's written.
import storage
import ../rules/code
import ../rules/step { Step }
import ./loading
import ./spare_arms_notice

live slot = storage.slot(
  "design",
  "",
  from_text: checked_code,
  to_text: plain_code,
  on.outside_change: loading.follow_other_tab(),
)

// Refusing a damaged code makes the slot report it, and copy it aside before it's overwritten.
fn checked_code(text: Str) -> Text? { code.parse(text)?.text }

// A slot would write JSON, with quotes, but a save is the bare code, just as a link has it.
fn plain_code(text: Text) -> Text { text }

pub live saved = code.parse(@slot.value)
pub live is_unreadable = @slot.is_unreadable

// Nothing else writes the save, so opening a design never does. Outside a trial, it's written at
// every change, Undo and Redo. In a trial, it's written only to undo Keep.
pub fn save_if_due(now: Step, before: Step) {
  if now.is_trial and now.kept == before.kept { return }

  // Undo can bring back a save whose notice is still owed. Its old code goes back as it was, since
  // a new one wouldn't ask for the spare arms, and a reload would then lose the notice.
  @slot.set(spare_arms_notice.owed_code_for(now.kept) else code.write(now.kept))
}
