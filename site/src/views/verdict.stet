// Says whether the sofa fits its room, and whether it leaves a way past.
import icons { Icon }
import ../rules/design { Design }
import ../rules/fit { clashes }
import ../rules/way_past { cuts_in_two, least_way_past }
import ../studio
import ../studio/furnishing
import ./words { barriers_text, clash_sentences }

const cutting = "This sofa cuts the room in two, with under {least_way_past} cm to get past."

pub view Verdict() {
  pieces = studio.sofa.pieces
  found = clashes(furnishing.room, pieces)
  slack = furnishing.room.size.slack(pieces)

  <div class="verdict" role="status">
    if found.is_empty() {
      <h2 class="success">"It fits."</h2>
      if cuts_in_two(furnishing.room, pieces) {
        <p class="warning">{cutting}</p>
      } else {
        <p>"Check that you can walk to the seats."</p>
      }
    } else {
      <h2 class="danger">"It doesn't fit."</h2>
      <ul class="clashes">
        for sentence in clash_sentences(found, furnishing.room, pieces) { <li>{sentence}</li> }
      </ul>
    }
    <p>{describe(slack.cm_across(), "across", "wide")}</p>
    <p>{describe(slack.cm_deep(), "from front to back", "deep")}</p>
  </div>
}

fn describe(slack: Int, direction: Str, adjective: Str) -> Text {
  if slack < 0 {
    "It's {-slack} cm too {adjective}."
  } else {
    "Wall to wall, there's {slack} cm to spare {direction}."
  }
}

// Only Room judges a design that has no room of its own.
pub view RoomWarning(design: Design) {
  room = design.room else return
  found = clashes(room, design.sofa.pieces)

  if not found.is_empty() {
    <p class="alert warning misfit" role="alert">
      <Icon name={icons.triangle_alert}/>
      "This sofa doesn't fit the room. It meets {barriers_text(found, room)}."
    </p>
  } else if cuts_in_two(room, design.sofa.pieces) {
    <p class="alert warning" role="alert"><Icon name={icons.triangle_alert}/>{cutting}</p>
  }
}
