// Says whether the sofa fits its room.
import icons { Icon }
import ../rules/design { Design }
import ../rules/fit { clashes }
import ../studio
import ./words { barriers_text, clash_sentences }

pub view Verdict() {
  pieces = studio.sofa.pieces
  found = clashes(studio.room, pieces)
  (across, deep) = studio.room.size.spare(pieces)

  <div class="verdict" role="status">
    if found.is_empty() {
      <h2 class="success">"It fits."</h2>
    } else {
      <h2 class="danger">"It doesn't fit."</h2>
      <ul class="clashes">
        for sentence in clash_sentences(found, studio.room, pieces) { <li>{sentence}</li> }
      </ul>
    }
    <p>{describe(across, "across", "wide")}</p>
    <p>{describe(deep, "from front to back", "deep")}</p>
  </div>
}

fn describe(spare: Int, direction: Str, adjective: Str) -> Text {
  if spare < 0 {
    "It's {-spare} cm too {adjective}."
  } else {
    "Wall to wall, there's {spare} cm to spare {direction}."
  }
}

// Only Room judges a design that has no room of its own.
pub view MisfitWarning(design: Design) {
  room = design.room else return
  found = clashes(room, design.sofa.pieces)

  if found.is_empty() { return }

  <p class="alert warning misfit" role="alert">
    <Icon name={icons.triangle_alert}/>
    "This sofa doesn't fit the room. It meets {barriers_text(found, room)}."
  </p>
}
