// Finding a place where a sofa fits. Each pair of gaps is a point on a grid, with the side gap as
// x, and each piece and obstacle together rule out a zone of that grid.
import ./fit { fits_at, is_inside_walls, misses_obstacles, shift_across, shift_deep, shift_into }
import ./floor { Patch, Point, Span, units_per_cm }
import ./grid { blocks, is_as_good, is_free, is_unblocked, nearest_free, steps_per_cm }
import ./piece { Piece, extent }
import ./place { Across, Place }
import ./room { Room }

part proofs/places

// It's measured from the walls that were chosen, or from the left for a sofa that's centered.
spec fn keeps_the_walls(place: Place, chosen: Place) -> Bool {
  place.deep == chosen.deep
    and place.across == if chosen.across == :right { Across.right } else { Across.left }
}

// The square of twice the distance that the sofa would move.
spec fn move_to(place: Place, room: Room, pieces: [Piece]) -> Int {
  floor = extent(pieces, :reclined).x
  twice_the_gap = if room.place.across == :centered {
    room.size.width * units_per_cm - (floor.high - floor.low)
  } else {
    2 * units_per_cm * room.place.side_gap
  }

  across = 2 * units_per_cm * place.side_gap - twice_the_gap
  deep = 2 * units_per_cm * (place.deep_gap - room.place.deep_gap)
  across * across + deep * deep
}

pub fn find_place(room: Room, pieces: [Piece]) -> Place? {
  require not pieces.is_empty()
  claim terminates
  claim if result is some(found) {
    keeps_the_walls(found, room.place) and fits_at(room, pieces, found)
  }

  claim every other: Place {
    if keeps_the_walls(other, room.place) and fits_at(room, pieces, other) {
      result is some(found) and is_preferred(found, other, room, pieces)
    }
  }

  // The harm would be to say that there's no place, when some walls and gaps would fit.
  claim if result is none {
    every place: Place { not fits_at(room, pieces, place) }
  }

  (across, deep) = room.size.spare(pieces)
  corner = Place {
    across: if room.place.across == :right { :right } else { :left },
    deep: room.place.deep,
  }

  shift = shift_into(room.with_place(corner), pieces)
  zones = zones_from(corner, shift, room, pieces)
  (last, start) = (Point { x: across, y: deep }, present_gaps(room, pieces))
  prove every place: Place {
    if keeps_the_walls(place, room.place) {
      fits_at(room, pieces, place) == is_free(zones, last, place.side_gap, place.deep_gap)
    }
  } by {
    fitting_from_a_corner(room, pieces, place, corner, shift, last)
  }

  gaps = try nearest_free(zones, last, start)
  Place { ..corner, side_gap: gaps.x, deep_gap: gaps.y }
}

// The move is shorter. A tie goes to the smaller back or front gap, and then the smaller side gap.
spec fn is_preferred(found: Place, other: Place, room: Room, pieces: [Piece]) -> Bool {
  lead = move_to(other, room, pieces) - move_to(found, room, pieces)
  if lead != 0 { return lead > 0 }
  if found.deep_gap != other.deep_gap { return found.deep_gap < other.deep_gap }
  found.side_gap <= other.side_gap
}

// They're in the grid's steps, since a centered sofa's gap needn't be whole.
fn present_gaps(room: Room, pieces: [Piece]) -> Point {
  place = room.place
  twice_centered = room.size.units_beyond(extent(pieces, :reclined)).x
  Point {
    x: if place.across == :centered { twice_centered } else { place.side_gap * steps_per_cm },
    y: place.deep_gap * steps_per_cm,
  }
}

// `shift` puts the sofa in the corner, with no gap from either wall. These are its shifts with
// gaps.
spec fn right_with(gap: Int, corner: Place, shift: Point) -> Int {
  if corner.across == :right { shift.x - gap * units_per_cm } else { shift.x + gap * units_per_cm }
}

spec fn forward_with(gap: Int, corner: Place, shift: Point) -> Int {
  if corner.deep == :front { shift.y - gap * units_per_cm } else { shift.y + gap * units_per_cm }
}

fn zones_from(corner: Place, shift: Point, room: Room, pieces: [Piece]) -> List<Patch> {
  claim every x: Int {
    every y: Int {
      is_unblocked(result, x, y) == every piece in pieces {
        misses_obstacles(
          piece.reach,
          right_with(x, corner, shift),
          forward_with(y, corner, shift),
          room,
        )
      }
    }
  }

  pieces.flat_map(piece => zones_for(piece.reach, corner, shift, room))
}

fn zones_for(reach: Patch, corner: Place, shift: Point, room: Room) -> List<Patch> {
  claim every x: Int {
    every y: Int {
      is_unblocked(result, x, y) == misses_obstacles(
        reach,
        right_with(x, corner, shift),
        forward_with(y, corner, shift),
        room,
      )
    }
  }

  room.obstacles.map(obstacle => zone_of(reach, obstacle.area(room.size).patch(), corner, shift))
}

// The gaps at which a piece would overlap the obstacle.
fn zone_of(reach: Patch, obstacle: Patch, corner: Place, shift: Point) -> Patch {
  claim every x: Int {
    every y: Int {
      blocks(result, x, y) == reach.overlaps_after(
        right_with(x, corner, shift),
        forward_with(y, corner, shift),
        obstacle,
      )
    }
  }

  piece = reach.shifted(shift)
  var x = moves_onto(piece.x, obstacle.x), y = moves_onto(piece.y, obstacle.y)
  var sum = moves_onto(piece.sum, obstacle.sum)
  var difference = moves_onto(piece.difference, obstacle.difference)

  // A gap from the right or the front wall moves the sofa the other way.
  if corner.across == :right {
    (x, sum, difference) = (negated(x), negated(difference), negated(sum))
  }

  if corner.deep == :front { (y, sum, difference) = (negated(y), difference, sum) }
  Patch { x, y, sum, difference }
}

// The spans overlap after a move of any whole number of centimeters that's strictly inside this.
fn moves_onto(moving: Span, fixed: Span) -> Span {
  Span {
    low: (fixed.low - moving.high).floor_div(units_per_cm),
    high: (fixed.high - moving.low).ceil_div(units_per_cm),
  }
}

fn negated(span: Span) -> Span { Span { low: -span.high, high: -span.low } }
