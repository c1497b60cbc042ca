// Whether a sofa leaves a way past it, from one side of its room to the other.
import ./fit { extent_in, fits, fits_at, shift_into }
import ./floor { Span, units_per_cm }
import ./obstacle { Wall }
import ./piece { Piece }
import ./room { Room }

pub const least_way_past = 60

// No piece comes within 60 cm of the wall, with recliners shut.
spec fn has_lane_along(wall: Wall, room: Room, pieces: [Piece]) -> Bool {
  shift = shift_into(room, pieces)
  every piece in pieces {
    floor = piece.footprint
    match wall {
      :left => floor.x.low + shift.x >= 60 * units_per_cm
      :right => floor.x.high + shift.x <= (room.size.width - 60) * units_per_cm
      :back => floor.y.low + shift.y >= 60 * units_per_cm
      :front => floor.y.high + shift.y <= (room.size.depth - 60) * units_per_cm
    }
  }
}

pub fn cuts_in_two(room: Room, pieces: [Piece]) -> Bool {
  require not pieces.is_empty()

  spec left = has_lane_along(:left, room, pieces)
  spec right = has_lane_along(:right, room, pieces)
  spec back = has_lane_along(:back, room, pieces)
  spec front = has_lane_along(:front, room, pieces)
  claim result
    == (fits_at(room, pieces, room.place) and left == right and back == front and left != back)

  // The harm would be to say nothing of a sofa with floor on both sides, and no way between them.
  claim if fits_at(room, pieces, room.place) and not result {
    (if back and front { left or right }) and (if left and right { back or front })
  }

  floor = extent_in(room, pieces, :upright)
  across = tight_ends(floor.x, room.size.width)
  deep = tight_ends(floor.y, room.size.depth)
  (across, deep) is (2, 0) | (0, 2) and fits(room, pieces)
}

// How many of two opposite walls, this far apart, are too near the span to get past.
fn tight_ends(span: Span, cm_apart: Int) -> Int {
  least = least_way_past * units_per_cm
  Int(span.low < least) + Int(cm_apart * units_per_cm - span.high < least)
}
