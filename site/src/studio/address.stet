// The link in the browser's address bar.
import router
import ../rules/code
import ../rules/step { Step }

pub fn linked_code() -> Text? { router.query("sofa") }

// The address has a link only while a reload needs it to show the same design.
pub fn keep_up_with(shown: Step) {
  if not shown.is_saved() {
    router.replace("/?sofa={code.write(shown.design)}")
  } else if linked_code() is not none {
    router.replace("/")
  }
}
