// Finding a place where a sofa fits. Each pair of gaps is a point on a grid, with the side gap as
// x, and each piece and obstacle together rule out a zone of that grid.
import ./fit { fits_at, shift_into }
import ./floor { Patch, Point, Span, units_per_cm }
import ./grid { blocks, nearest_free, steps_per_cm }
import ./piece { Piece, extent }
import ./place { Across, Place }
import ./room { Room }

// It's measured from the walls that were chosen, or from the left for a sofa that's centered.
spec fn keeps_the_walls(place: Place, chosen: Place) -> Bool {
  place.deep == chosen.deep
    and place.across == if chosen.across == :right { Across.right } else { Across.left }
}

// The square of twice the distance that the sofa would move.
spec fn move_to(place: Place, room: Room, pieces: [Piece]) -> Int {
  floor = extent(pieces, :reclined).x
  twice_the_gap = if room.place.across == :centered {
    room.size.width * units_per_cm - (floor.high - floor.low)
  } else {
    2 * units_per_cm * room.place.side_gap
  }

  across = 2 * units_per_cm * place.side_gap - twice_the_gap
  deep = 2 * units_per_cm * (place.deep_gap - room.place.deep_gap)
  across * across + deep * deep
}

pub fn find_place(room: Room, pieces: [Piece]) -> Place? {
  require not pieces.is_empty()
  claim if result is some(found) {
    keeps_the_walls(found, room.place) and fits_at(room, pieces, found)
  }

  claim every other: Place {
    if keeps_the_walls(other, room.place) and fits_at(room, pieces, other) {
      result is some(found) and is_preferred(found, other, room, pieces)
    }
  }

  (across, deep) = room.size.spare(pieces)
  if across < 0 or deep < 0 { return none }
  corner = Place {
    across: if room.place.across == :right { :right } else { :left },
    deep: room.place.deep,
  }

  zones = zones_from(room.with_place(corner), pieces)
  gaps = try nearest_free(zones, Point { x: across, y: deep }, present_gaps(room, pieces))
  Place { ..corner, side_gap: gaps.x, deep_gap: gaps.y }
}

// The move is shorter. A tie goes to the smaller back or front gap, and then the smaller side gap.
spec fn is_preferred(found: Place, other: Place, room: Room, pieces: [Piece]) -> Bool {
  lead = move_to(other, room, pieces) - move_to(found, room, pieces)
  if lead != 0 { return lead > 0 }
  if found.deep_gap != other.deep_gap { return found.deep_gap < other.deep_gap }
  found.side_gap <= other.side_gap
}

// They're in the grid's steps, since a centered sofa's gap needn't be whole.
fn present_gaps(room: Room, pieces: [Piece]) -> Point {
  place = room.place
  twice_centered = room.size.units_beyond(extent(pieces, :reclined)).x
  Point {
    x: if place.across == :centered { twice_centered } else { place.side_gap * steps_per_cm },
    y: place.deep_gap * steps_per_cm,
  }
}

// `cornered` has the sofa with no gap from either of its walls.
fn zones_from(cornered: Room, pieces: [Piece]) -> List<Patch> {
  shift = shift_into(cornered, pieces)
  var zones = List<Patch>()
  for piece in pieces {
    for obstacle in cornered.obstacles {
      zones.push(
        zone_of(piece.reach.shifted(shift), obstacle.area(cornered.size).patch(), cornered.place)
      )
    }
  }

  zones
}

// The gaps at which a piece, which is here when there are none, would overlap the obstacle.
fn zone_of(piece: Patch, obstacle: Patch, corner: Place) -> Patch {
  var x = moves_onto(piece.x, obstacle.x), y = moves_onto(piece.y, obstacle.y)
  var sum = moves_onto(piece.sum, obstacle.sum)
  var difference = moves_onto(piece.difference, obstacle.difference)

  // A gap from the right or the front wall moves the sofa the other way.
  if corner.across == :right {
    (x, sum, difference) = (negated(x), negated(difference), negated(sum))
  }

  if corner.deep == :front { (y, sum, difference) = (negated(y), difference, sum) }
  Patch { x, y, sum, difference }
}

// The spans overlap after a move of any whole number of centimeters that's strictly inside this.
fn moves_onto(moving: Span, fixed: Span) -> Span {
  Span {
    low: (fixed.low - moving.high).floor_div(units_per_cm),
    high: (fixed.high - moving.low).ceil_div(units_per_cm),
  }
}

fn negated(span: Span) -> Span { Span { low: -span.high, high: -span.low } }
