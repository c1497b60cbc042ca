// Dragging the sofa about its room, by mouse or finger. The design changes only when it's dropped.
import vectors { Vec2, vec2 }
import ../rules/design { Design }
import ../rules/drag as rule
import ../rules/place { Place }
import ../studio
import ../studio/furnishing

// A press that wanders fewer pixels than this is a click.
const least_drag = 4.0

// `place` is none until the pointer has gone far enough.
data Drag { pointer: Int, start: Vec2<F64>, design: Design, place: Place? = none }

var begun: Drag? = none
var has_moved = false

// It's over if the design changes meanwhile, since the piece that was held may have gone.
live drag = if @begun?.design == studio.current { @begun } else { none }

pub live shown_room = furnishing.room.with_place(@drag?.place else furnishing.room.place)

// Lets the sofa be dragged by what's inside, while it's in its room.
pub view Grip(children: view()) {
  if studio.topic == :room {
    // The empty handler makes it keep the pointer. The click that ends a drag opens no menu.
    <g
      role="presentation"
      on.pointerdown={grab(event)}
      on.pointermove={}
      on.click={if @has_moved { event.stop_propagation() }}
    >
      children()
    </g>
  } else {
    children()
  }
}

fn grab(event: PointerEvent) {
  if event.button != 0 or (@drag is some(held) and held.pointer != event.id) { return }
  @begun = Drag {
    pointer: event.id,
    start: vec2(event.client_x, event.client_y),
    design: studio.current,
  }

  @has_moved = false
}

pub fn follow(event: PointerEvent, pixels_per_cm: F64) {
  held = @drag else return cancel()
  pixels = vec2(event.client_x, event.client_y) - held.start
  if held.pointer != event.id or (not @has_moved and pixels.length() < least_drag) { return }
  (right, forward) = (whole(pixels.x / pixels_per_cm), whole(pixels.y / pixels_per_cm))
  @begun = Drag { ..held, place: rule.dragged(furnishing.room, studio.sofa.pieces, right, forward) }
  @has_moved = true
}

fn whole(cm: F64) -> Int {
  cm.round().to_int() else panic("a plan that's dragged in has a size")
}

pub fn drop(event: PointerEvent) {
  if @begun?.pointer != event.id { return }
  if @drag?.place is some(place) { furnishing.move_sofa(place) }
  cancel()
}

pub fn cancel() { @begun = none }
