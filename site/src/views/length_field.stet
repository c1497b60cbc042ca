// A field for whole centimeters.
import widgets/toasts

// Any entry that isn't from `least` to `most` is turned down, in a sentence that begins with
// `subject`.
pub view LengthField(
  label: Str,
  subject: Text,
  cm: Int,
  least: Int,
  most: Int,
  on.enter: Int,
  ...input,
) {
  fn submit(text: Str) {
    if text.trim().to_int() is some(length) and least <= length <= most {
      on.enter(length)
    } else {
      toasts.show("{subject} must be a whole number from {least} to {most} cm.", kind: :warning)
    }
  }

  <label class="length">
    {label}
    <input inputmode="numeric" value="{cm}" on.change={submit(value)} .../>
  </label>
}
