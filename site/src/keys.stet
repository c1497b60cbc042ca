// The page's keyboard shortcuts.
import widgets/shortcuts { Command }
import ./studio

pub type Shortcut = undo | redo | mirror

const history_commands: List<Command<Shortcut>> = [
  Command { id: :undo, label: "Undo", keys: "mod+z" },
  Command { id: :redo, label: "Redo", keys: "mod+shift+z" },
]

const commands = history_commands + [Command { id: Shortcut.mirror, label: "Mirror", keys: "m" }]

var listener = shortcuts.Listener()

pub fn press(event: KeyEvent) {
  if @listener.press(event, commands) is some(shortcut) { run(shortcut) }
}

// For a field that sees to Undo and Redo itself, since `press` leaves those to the browser there.
pub fn pressed_in_field(event: KeyEvent) -> Shortcut? {
  @listener.press(KeyEvent { ..event, in_text_field: false }, history_commands)
}

pub fn run(shortcut: Shortcut) {
  match shortcut {
    :undo => studio.go_back()
    :redo => studio.go_forward()
    :mirror => studio.mirror()
  }
}
