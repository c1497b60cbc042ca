// Says whether the sofa fits its room.
import ../rules/fit { clashes }
import ../studio
import ./words { clash_sentences }

pub view Verdict() {
  pieces = studio.sofa.pieces
  found = clashes(studio.room, pieces)
  (across, deep) = studio.room.size.spare(pieces)

  <div class="verdict" role="status">
    if found.is_empty() {
      <h2 class="success">"It fits."</h2>
    } else {
      <h2 class="danger">"It doesn't fit."</h2>
      <ul class="clashes">
        for sentence in clash_sentences(found, studio.room, pieces) { <li>{sentence}</li> }
      </ul>
    }
    <p>{describe(across, "across", "wide")}</p>
    <p>{describe(deep, "from front to back", "deep")}</p>
  </div>
}

fn describe(spare: Int, direction: Str, adjective: Str) -> Text {
  if spare < 0 {
    "It's {-spare} cm too {adjective}."
  } else {
    "There's {spare} cm to spare {direction}."
  }
}
