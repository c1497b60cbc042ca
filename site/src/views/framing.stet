// Laying a floor out on the plan's sheet.
import vectors { Vec2, vec2 }
import ../rules/floor { Patch, Point, Span, to_cm }

pub const sheet_width = 500.0
pub const sheet_height = 360.0
const margin = 46.0

// How centimeters on the floor become points on the sheet, and where labels can go there.
// `number_zoom` is how much the seats' numbers are enlarged.
pub type Framing {
  pub readonly scale: F64,
  pub readonly x: F64,
  pub readonly y: F64,
  pub readonly number_zoom: F64 = 1.0,
  walls: Patch? = none,
}

pub fn Framing.around(floor: Patch) -> Framing {
  across = (sheet_width - 2.0 * margin) / F64(floor.x.whole_cm())
  down = (sheet_height - 2.0 * margin) / F64(floor.y.whole_cm())
  scale = min(min(across, down), 1.4)
  Framing {
    scale,
    x: (sheet_width - scale * to_cm(floor.x.low + floor.x.high)) / 2.0,
    y: (sheet_height - scale * to_cm(floor.y.low + floor.y.high)) / 2.0,
  }
}

// It takes in any part of the sofa that's beyond a wall. A large room makes the sofa small, so the
// numbers grow, as far as a seat has space.
pub fn Framing.around_room(walls: Patch, sofa: Patch) -> Framing {
  whole = Framing.around(walls.joined(sofa))
  Framing { ..whole, number_zoom: (0.85 / whole.scale).clamp(1.0, 2.5), walls }
}

// The framing for something that's shifted onto this one's floor.
pub fn Framing.shifted(self, shift: Point) -> Framing {
  Framing {
    ..self,
    x: @x + @scale * to_cm(shift.x),
    y: @y + @scale * to_cm(shift.y),
    walls: @walls?.shifted(Point { x: -shift.x, y: -shift.y }),
  }
}

pub fn Framing.transform(self) -> Text { "translate({@x} {@y}) scale({@scale})" }

// The sheet is drawn as large as it can be in a box of this many pixels.
pub fn Framing.pixels_per_cm(self, width: F64, height: F64) -> F64 {
  @scale * min(width / sheet_width, height / sheet_height)
}

pub fn Framing.out_to_walls(self, floor: Patch) -> Patch { floor.joined(@walls else floor) }

// Moves a label's middle just far enough that it covers no wall. `half` is half its size each way,
// in centimeters.
pub fn Framing.off_walls(self, middle: Vec2<F64>, half: Vec2<F64>) -> Vec2<F64> {
  floor = @walls else return middle
  vec2(off_ends(middle.x, half.x, floor.x), off_ends(middle.y, half.y, floor.y))
}

// It stays on its own side of the wall, unless the room is too narrow for it.
fn off_ends(middle: F64, half: F64, span: Span) -> F64 {
  (low, high) = (to_cm(span.low), to_cm(span.high))
  if low <= middle <= high and low + half <= high - half {
    middle.clamp(low + half, high - half)
  } else if middle < (low + high) / 2.0 {
    min(middle, low - half)
  } else {
    max(middle, high + half)
  }
}
