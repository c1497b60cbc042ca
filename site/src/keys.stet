// The page's keyboard shortcuts.
import widgets/shortcuts { Command }
import ./studio

type Shortcut = undo | redo | mirror

const commands: List<Command<Shortcut>> = [
  Command { id: :undo, label: "Undo", keys: "mod+z" },
  Command { id: :redo, label: "Redo", keys: "mod+shift+z" },
  Command { id: :mirror, label: "Mirror", keys: "m" },
]

var listener = shortcuts.Listener()

pub fn press(event: KeyEvent) {
  shortcut = @listener.press(event, commands) else return
  match shortcut {
    :undo => studio.go_back()
    :redo => studio.go_forward()
    :mirror => studio.mirror()
  }
}
