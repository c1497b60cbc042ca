// Laying a floor out on the plan's sheet.
import vectors { Vec2, vec2 }
import ../rules/floor { Patch, Point, Span, to_cm }

pub const sheet_width = 500.0
pub const sheet_height = 360.0
const margin = 46.0

// How centimeters on the floor become points on the sheet.
pub data Framing { scale: F64, x: F64, y: F64 }

pub fn Framing.around(floor: Patch) -> Framing {
  across = (sheet_width - 2.0 * margin) / F64(floor.x.whole_cm())
  down = (sheet_height - 2.0 * margin) / F64(floor.y.whole_cm())
  scale = min(min(across, down), 1.4)
  Framing {
    scale,
    x: (sheet_width - scale * to_cm(floor.x.low + floor.x.high)) / 2.0,
    y: (sheet_height - scale * to_cm(floor.y.low + floor.y.high)) / 2.0,
  }
}

// The framing for something that's shifted onto this one's floor.
pub fn Framing.shifted(self, shift: Point) -> Framing {
  Framing { ..self, x: @x + @scale * to_cm(shift.x), y: @y + @scale * to_cm(shift.y) }
}

// The sheet is drawn as large as it can be in a box of this many pixels.
pub fn Framing.pixels_per_cm(self, width: F64, height: F64) -> F64 {
  @scale * min(width / sheet_width, height / sheet_height)
}

// Moves a label's middle just far enough that it covers no wall. `half` is half its size each way,
// in centimeters.
pub fn off_walls(middle: Vec2<F64>, half: Vec2<F64>, walls: Patch?) -> Vec2<F64> {
  floor = walls else return middle
  vec2(off_ends(middle.x, half.x, floor.x), off_ends(middle.y, half.y, floor.y))
}

// It stays on its own side of the wall, unless the room is too narrow for it.
fn off_ends(middle: F64, half: F64, span: Span) -> F64 {
  (low, high) = (to_cm(span.low), to_cm(span.high))
  if low <= middle <= high and low + half <= high - half {
    middle.clamp(low + half, high - half)
  } else if middle < (low + high) / 2.0 {
    min(middle, low - half)
  } else {
    max(middle, high + half)
  }
}
