// A field for whole centimeters.
import browser
import widgets/toasts
import ../keys

// Any entry that isn't from `least` to `most` is turned down, in a sentence that begins with
// `subject`.
pub view LengthField(
  label: Str,
  subject: Text,
  cm: Int,
  least: Int,
  most: Int,
  on.enter: Int,
  ...input,
) {
  // What's in the field and hasn't been entered. Without that, the field shows `cm`.
  var typed: Text? = none

  fn press(event: KeyEvent) {
    shortcut = keys.pressed_in_field(event) else return
    if @typed is none { keys.run(shortcut) } else if shortcut == :undo { @typed = none }
  }

  fn submit(text: Str) {
    @typed = none
    if text.trim().to_int() is some(length) and least <= length <= most {
      on.enter(length)
    } else {
      toasts.show("{subject} must be a whole number from {least} to {most} cm.", kind: :warning)
    }
  }

  <label class="length">
    {label}
    <input
      inputmode="numeric"
      value={@typed else "{cm}"}
      on.input={@typed = if value == "{cm}" { none } else { value }}
      on.change={submit(value)}
      on.blur={@typed = none}
      on.keydown={press(event)}
      on.beforeinput={stop_browser_undo(event.handle)}
      ...
    />
  </label>
}

// The Undo and Redo in a browser's own menus would change the field's text and not the design.
fn stop_browser_undo(handle: EventHandle) {
  input = browser.event_of(handle)?.as<InputEvent>() else return
  if input.input_type is "historyUndo" | "historyRedo" { input.prevent_default() }
}

// A field enters what's typed as it's left, but a finger that drags doesn't leave it. This listens
// on the way down, so it comes before any handler that's inside the element.
pub fn enter_typing_at_a_press(element: Element) {
  element.on_pointerdown(
    _ => document.active_element?.as<HTMLInputElement>()?.blur(),
    capture: true,
  )
}
