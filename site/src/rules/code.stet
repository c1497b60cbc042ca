// A design as a line of text, for a link or for the browser's storage.
//
// In "0-oak-2-kit-rust-left_arm-seat-ink-seat", the words are the heading, the legs, the cut, "kit"
// for the spare arms or else "nokit", and then the pieces from left to right. A fabric applies
// until the next one. If the design has a room, "-room-" comes next, and then the room's own code.
import ./catalog { Fabric, Finish, Kind, Module }
import ./design { Design }
import ./floor { Edge, Heading }
import ./room_code
import ./sofa { Sofa, lay_out }

const room_mark = "-room-"

pub fn write(design: Design) -> Text {
  heading = design.sofa.piece_at(:left).left.heading
  spare_arms = if design.has_spare_arms { "kit" } else { "nokit" }
  var text = "{heading}-{design.legs.name}-{design.cut}-{spare_arms}", fabric: Fabric? = none
  for module in design.sofa.modules() {
    if fabric != module.fabric { text.add("-{module.fabric.name}") }
    fabric = module.fabric
    text.add("-{module.kind.name}")
  }

  if design.room is some(room) { text.add("{room_mark}{room_code.write(room)}") }
  text
}

// A code, and the design that it gives. `drops_spare_arms` says that the code asks for them, and
// its sofa can't have them.
pub data Parsed { text: Text, design: Design, drops_spare_arms: Bool }

// It's none if the text is damaged, or describes something that isn't a sofa.
pub fn parse(text: Str) -> Parsed? {
  (sofa_text, room_text) = text.cut_text(room_mark)
  words = sofa_text.split('-').list()
  [heading, legs, cut, spare_arms, ..] = words else return none
  if spare_arms is not "kit" | "nokit" { return none }
  wants_arms = spare_arms == "kit"
  start = Edge.at_origin(try Heading.of(try heading.to_int()))
  sofa = Sofa.of(lay_out(start, try parse_modules(words[4..]))) catch _ { return none }
  room = if room_text is some(rest) { some(try room_code.parse(rest)) } else { none }
  design = Design(sofa, try Finish.from_name(legs), try cut.to_int(), wants_arms, room)
  Parsed { text, design, drops_spare_arms: wants_arms and not design.has_spare_arms }
}

fn parse_modules(words: [Str]) -> List<Module>? {
  var modules = List<Module>(), fabric: Fabric? = none
  for word in words {
    if Fabric.from_name(word) is some(next) {
      fabric = next
    } else {
      modules.push(Module { kind: try Kind.from_name(word), fabric: try fabric })
    }
  }

  modules
}
