// Whether a sofa fits the room that it's meant for.
import json { Json }
import ./floor { Patch, Point, units_per_cm }
import ./piece { Piece, extent }

pub type Wall = Int where 100 <= it <= 3000, "Enter from 100 to 3000 cm."

pub data Room is Json { width: Wall = 520, depth: Wall = 400 }

// The centimeters that are left across the room and from front to back, with every recliner open.
// One is negative if the sofa doesn't fit.
pub fn Room.spare(self, pieces: [Piece]) -> (Int, Int) {
  floor = extent(pieces, :reclined)
  (@width - floor.x.whole_cm(), @depth - floor.y.whole_cm())
}

// The room's floor, with the sofa in the middle of its back wall.
pub fn Room.around(self, pieces: [Piece]) -> Patch {
  floor = extent(pieces, :reclined)
  corner = Point { x: (floor.x.low + floor.x.high - @width * units_per_cm) / 2, y: floor.y.low }
  opposite = Point { x: corner.x + @width * units_per_cm, y: corner.y + @depth * units_per_cm }
  Patch.at(corner).joined(Patch.at(opposite))
}

// The harm would be to say that a sofa fits, when a recliner would hit a wall.
pub proof fn a_sofa_that_fits_is_inside_the_walls(room: Room, pieces: [Piece]) {
  require not pieces.is_empty()
  claim if room.spare(pieces) returns (across, deep) {
    if room.around(pieces) returns walls {
      walls.x.high - walls.x.low == room.width * units_per_cm
        and walls.y.high - walls.y.low == room.depth * units_per_cm
        and (across < 0 or deep < 0 or every piece in pieces {
          walls.x.holds(piece.reach.x) and walls.y.holds(piece.reach.y)
        })
    }
  }
}
