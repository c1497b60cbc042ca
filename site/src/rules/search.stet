// Finding a place where a sofa fits. Each pair of gaps is a point on a grid, with the side gap as
// x, and each piece and obstacle together rule out a zone of that grid.
import ./fit { fits_at, is_inside_walls, misses_obstacles, shift_across, shift_deep, shift_into }
import ./floor { Patch, Point, Span, units_per_cm }
import ./grid {
  blocks, is_as_good, is_free, is_unblocked, nearest_free, squared_distance, steps_per_cm,
}
import ./piece { Piece, extent }
import ./place { Across, Place }
import ./room { Room }

part proofs/places

spec fn has_walls_of(place: Place, other: Place) -> Bool {
  place.across == other.across and place.deep == other.deep
}

// The chosen walls come first, taking left for centered. Then come left, right and centered, each
// with the back wall and then the front.
spec fn turn_of(place: Place, chosen: Place) -> Int {
  side = if chosen.across == :right { Across.right } else { Across.left }
  if place.across == side and place.deep == chosen.deep { return 0 }
  Int(place.deep == :front) + match place.across {
    :left => 1
    :right => 3
    :centered => 5
  }
}

// Twice the sofa's distance from the left wall, since half of the slack needn't be whole.
spec fn twice_from_left(place: Place, slack: Int) -> Int {
  match place.across {
    :left => 2 * place.side_gap * units_per_cm
    :centered => slack
    :right => 2 * (slack - place.side_gap * units_per_cm)
  }
}

spec fn twice_from_back(place: Place, slack: Int) -> Int {
  match place.deep {
    :back => 2 * place.deep_gap * units_per_cm
    :front => 2 * (slack - place.deep_gap * units_per_cm)
  }
}

// The square of twice the distance that the sofa would move.
spec fn move_to(place: Place, room: Room, pieces: [Piece]) -> Int {
  floor = extent(pieces, :reclined)
  slack_x = room.size.width * units_per_cm - (floor.x.high - floor.x.low)
  slack_y = room.size.depth * units_per_cm - (floor.y.high - floor.y.low)
  across = twice_from_left(place, slack_x) - twice_from_left(room.place, slack_x)
  deep = twice_from_back(place, slack_y) - twice_from_back(room.place, slack_y)
  across * across + deep * deep
}

// The move is shorter. A tie goes to the smaller back or front gap, and then the smaller side gap.
spec fn is_preferred(found: Place, other: Place, room: Room, pieces: [Piece]) -> Bool {
  lead = move_to(other, room, pieces) - move_to(found, room, pieces)
  if lead != 0 { return lead > 0 }
  if found.deep_gap != other.deep_gap { return found.deep_gap < other.deep_gap }
  found.side_gap <= other.side_gap
}

// Each choice of walls, with no gaps, in the order that they're tried.
const corners: List<Place> = [
  Place { across: :left },
  Place { across: :left, deep: :front },
  Place { across: :right },
  Place { across: :right, deep: :front },
  Place { across: :centered },
  Place { across: :centered, deep: :front },
]

pub fn find_place(room: Room, pieces: [Piece]) -> Place? {
  require not pieces.is_empty()
  claim terminates
  claim if result is some(found) { fits_at(room, pieces, found) }
  claim every other: Place {
    if fits_at(room, pieces, other) {
      result is some(found)
        and turn_of(found, room.place) <= turn_of(other, room.place)
        and if has_walls_of(other, found) { is_preferred(found, other, room, pieces) }
    }
  }

  // The harm would be to say that there's no place, when some walls and gaps would fit.
  claim if result is none {
    every place: Place { not fits_at(room, pieces, place) }
  }

  chosen = Place {
    across: if room.place.across == :right { :right } else { :left },
    deep: room.place.deep,
  }

  if nearest_from(chosen, room, pieces) is some(found) { return found }
  for corner in corners {
    if corner != chosen and nearest_from(corner, room, pieces) is some(found) { return found }
  }

  none
}

fn nearest_from(corner: Place, room: Room, pieces: [Piece]) -> Place? {
  require not pieces.is_empty() and corner.side_gap == 0 and corner.deep_gap == 0
  claim if result is some(found) { has_walls_of(found, corner) and fits_at(room, pieces, found) }
  claim every other: Place {
    if has_walls_of(other, corner) and fits_at(room, pieces, other) {
      result is some(found) and is_preferred(found, other, room, pieces)
    }
  }

  // A centered sofa has no side gap, so its grid is one column.
  slack = room.size.slack(pieces)
  (across, deep) = (slack.cm_across(), slack.cm_deep())
  last = Point { x: if corner.across == :centered { min(across, 0) } else { across }, y: deep }
  shift = shift_into(room.with_place(corner), pieces)
  zones = zones_from(corner, shift, room, pieces)
  prove every place: Place {
    if has_walls_of(place, corner) {
      fits_at(room, pieces, place) == is_free(zones, last, place.side_gap, place.deep_gap)
    }
  } by {
    fitting_from_a_corner(room, pieces, place, corner, shift, last)
  }

  gaps = try nearest_free(zones, last, present_gaps(corner, room, pieces))
  Place { ..corner, side_gap: gaps.x, deep_gap: gaps.y }
}

// Where the sofa stands, on the corner's grid. It's in that grid's steps, since a gap from any wall
// but the chosen one needn't be whole.
fn present_gaps(corner: Place, room: Room, pieces: [Piece]) -> Point {
  require not pieces.is_empty()
  claim every other: Place {
    if has_walls_of(other, corner) {
      move_to(other, room, pieces) == squared_distance(result, other.side_gap, other.deep_gap)
    }
  }

  (place, slack) = (room.place, room.size.slack(pieces))
  (side, deep) = (place.side_gap * steps_per_cm, place.deep_gap * steps_per_cm)
  from_left = match place.across {
    :left => side
    :centered => slack.across
    :right => 2 * slack.across - side
  }

  Point {
    x: match corner.across {
      :left => from_left
      :centered => from_left - slack.across
      :right => 2 * slack.across - from_left
    },
    y: if corner.deep == place.deep { deep } else { 2 * slack.deep - deep },
  }
}

// `shift` puts the sofa in the corner, with no gap from either wall. These are its shifts with
// gaps.
spec fn right_with(gap: Int, corner: Place, shift: Point) -> Int {
  if corner.across == :right { shift.x - gap * units_per_cm } else { shift.x + gap * units_per_cm }
}

spec fn forward_with(gap: Int, corner: Place, shift: Point) -> Int {
  if corner.deep == :front { shift.y - gap * units_per_cm } else { shift.y + gap * units_per_cm }
}

fn zones_from(corner: Place, shift: Point, room: Room, pieces: [Piece]) -> List<Patch> {
  claim every x: Int {
    every y: Int {
      is_unblocked(result, x, y) == every piece in pieces {
        misses_obstacles(
          piece.reach,
          right_with(x, corner, shift),
          forward_with(y, corner, shift),
          room,
        )
      }
    }
  }

  pieces.flat_map(piece => zones_for(piece.reach, corner, shift, room))
}

fn zones_for(reach: Patch, corner: Place, shift: Point, room: Room) -> List<Patch> {
  claim every x: Int {
    every y: Int {
      is_unblocked(result, x, y) == misses_obstacles(
        reach,
        right_with(x, corner, shift),
        forward_with(y, corner, shift),
        room,
      )
    }
  }

  room.obstacles.map(obstacle => zone_of(reach, obstacle.area(room.size).patch(), corner, shift))
}

// The gaps at which a piece would overlap the obstacle.
fn zone_of(reach: Patch, obstacle: Patch, corner: Place, shift: Point) -> Patch {
  claim every x: Int {
    every y: Int {
      blocks(result, x, y) == reach.overlaps_after(
        right_with(x, corner, shift),
        forward_with(y, corner, shift),
        obstacle,
      )
    }
  }

  piece = reach.shifted(shift)
  var x = moves_onto(piece.x, obstacle.x), y = moves_onto(piece.y, obstacle.y)
  var sum = moves_onto(piece.sum, obstacle.sum)
  var difference = moves_onto(piece.difference, obstacle.difference)

  // A gap from the right or the front wall moves the sofa the other way.
  if corner.across == :right {
    (x, sum, difference) = (negated(x), negated(difference), negated(sum))
  }

  if corner.deep == :front { (y, sum, difference) = (negated(y), difference, sum) }
  Patch { x, y, sum, difference }
}

// The spans overlap after a move of any whole number of centimeters that's strictly inside this.
fn moves_onto(moving: Span, fixed: Span) -> Span {
  Span {
    low: (fixed.low - moving.high).floor_div(units_per_cm),
    high: (fixed.high - moving.low).ceil_div(units_per_cm),
  }
}

fn negated(span: Span) -> Span { Span { low: -span.high, high: -span.low } }
