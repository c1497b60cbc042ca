// Moves a sofa that doesn't fit to the nearest place where it does, or says that there's none.
import icons { Icon }
import ../rules/fit { fits }
import ../rules/room { Room }
import ../rules/search { find_place }
import ../rules/sofa { Sofa }
import ../studio
import ../studio/furnishing
import ./words { place_text }

// It's shown only while the sofa and the room are the ones that it's about.
data Answer { sofa: Sofa, room: Room, text: Text }

pub view Finder() {
  var answer: Answer? = none

  fn ask() {
    text = move_to_a_place()
    @answer = Answer { sofa: studio.sofa, room: furnishing.room, text }
  }

  <div class="finder">
    <button on.click={ask()}><Icon name={icons.locate_fixed}/>"Find a place"</button>
    <p role="status">
      if @answer is some(given) and given.sofa == studio.sofa and given.room == furnishing.room {
        {given.text}
      }
    </p>
  </div>
}

// Returns what to tell the user.
fn move_to_a_place() -> Text {
  if fits(furnishing.room, studio.sofa.pieces) { return "It already fits where it is." }
  if find_place(furnishing.room, studio.sofa.pieces) is some(place) {
    furnishing.move_sofa(place)
    "It's now {place_text(place)}."
  } else if find_place(furnishing.room.after_mirror(), studio.sofa.mirrored().pieces) is none {
    "There's no place for it, even after Mirror. Other angles weren't tried."
  } else {
    "There's no place for it, but there would be after Mirror. Other angles weren't tried."
  }
}
