// Finding a place where a sofa fits. Each pair of gaps is a point on a grid, with the side gap as
// x, and each piece and obstacle together rule out a zone of that grid.
import ./fit { fits_at, misses_obstacles, offset_of, shift_across, shift_deep, shift_into }
import ./floor { Offset, Patch, Point, Span, units_per_cm }
import ./grid {
  GridPoint, Stretch, Zone, blocks, is_free, is_unblocked, nearest_free, squared_distance,
}
import ./obstacle { Distance }
import ./piece { Piece, extent }
import ./place { Across, Deep, Place }
import ./room { Room }

part proofs/places

// What a place's gaps are measured from.
data WallChoice { across: Across, deep: Deep }

fn WallChoice.with_gaps(self, side_gap: Distance, deep_gap: Distance) -> Place {
  Place { across: @across, side_gap, deep: @deep, deep_gap }
}

// In the order that they're tried.
const wall_choices: List<WallChoice> = [
  WallChoice { across: :left, deep: :back },
  WallChoice { across: :left, deep: :front },
  WallChoice { across: :right, deep: :back },
  WallChoice { across: :right, deep: :front },
  WallChoice { across: :centered, deep: :back },
  WallChoice { across: :centered, deep: :front },
]

spec fn is_measured_from(place: Place, walls: WallChoice) -> Bool {
  place.across == walls.across and place.deep == walls.deep
}

spec fn has_walls_of(place: Place, other: Place) -> Bool {
  place.across == other.across and place.deep == other.deep
}

// The chosen walls come first, taking left for centered. Then come left, right and centered, each
// with the back wall and then the front.
spec fn precedence_of(place: Place, chosen: Place) -> Int {
  side = if chosen.across == :right { Across.right } else { Across.left }
  if place.across == side and place.deep == chosen.deep { return 0 }
  Int(place.deep == :front) + match place.across {
    :left => 1
    :right => 3
    :centered => 5
  }
}

// Twice the sofa's distance from the left wall, since half of the slack needn't be whole.
spec fn twice_from_left(place: Place, slack: Int) -> Int {
  match place.across {
    :left => 2 * place.side_gap * units_per_cm
    :centered => slack
    :right => 2 * (slack - place.side_gap * units_per_cm)
  }
}

spec fn twice_from_back(place: Place, slack: Int) -> Int {
  match place.deep {
    :back => 2 * place.deep_gap * units_per_cm
    :front => 2 * (slack - place.deep_gap * units_per_cm)
  }
}

// The square of twice the distance that the sofa would move.
spec fn move_to(place: Place, room: Room, pieces: [Piece]) -> Int {
  floor = extent(pieces, :reclined)
  slack_x = room.size.width * units_per_cm - (floor.x.high - floor.x.low)
  slack_y = room.size.depth * units_per_cm - (floor.y.high - floor.y.low)
  across = twice_from_left(place, slack_x) - twice_from_left(room.place, slack_x)
  deep = twice_from_back(place, slack_y) - twice_from_back(room.place, slack_y)
  across * across + deep * deep
}

// The move is shorter. A tie goes to the smaller back or front gap, and then the smaller side gap.
spec fn is_preferred(found: Place, other: Place, room: Room, pieces: [Piece]) -> Bool {
  lead = move_to(other, room, pieces) - move_to(found, room, pieces)
  if lead != 0 { return lead > 0 }
  if found.deep_gap != other.deep_gap { return found.deep_gap < other.deep_gap }
  found.side_gap <= other.side_gap
}

pub fn find_place(room: Room, pieces: [Piece]) -> Place? {
  require not pieces.is_empty()
  claim terminates
  claim if result is some(found) { fits_at(room, pieces, found) }
  claim every other: Place {
    if fits_at(room, pieces, other) {
      result is some(found)
        and precedence_of(found, room.place) <= precedence_of(other, room.place)
        and if has_walls_of(other, found) { is_preferred(found, other, room, pieces) }
    }
  }

  // The harm would be to say that there's no place, when some walls and gaps would fit.
  claim if result is none {
    every place: Place { not fits_at(room, pieces, place) }
  }

  chosen = WallChoice {
    across: if room.place.across == :right { :right } else { :left },
    deep: room.place.deep,
  }

  if nearest_from(chosen, room, pieces) is some(found) { return found }
  for walls in wall_choices {
    if walls != chosen and nearest_from(walls, room, pieces) is some(found) { return found }
  }

  none
}

fn nearest_from(walls: WallChoice, room: Room, pieces: [Piece]) -> Place? {
  require not pieces.is_empty()
  claim if result is some(found) {
    is_measured_from(found, walls) and fits_at(room, pieces, found)
  }

  claim every other: Place {
    if is_measured_from(other, walls) and fits_at(room, pieces, other) {
      result is some(found) and is_preferred(found, other, room, pieces)
    }
  }

  // A centered sofa has no side gap, so its grid is one column.
  slack = room.size.slack(pieces)
  last = GridPoint {
    x: if walls.across == :centered { min(slack.cm_across(), 0) } else { slack.cm_across() },
    y: slack.cm_deep(),
  }

  shift = shift_into(room.with_place(walls.with_gaps(0, 0)), pieces)
  zones = zones_from(walls, shift, room, pieces)
  prove every place: Place {
    if is_measured_from(place, walls) {
      fits_at(room, pieces, place) == is_free(zones, last, place.side_gap, place.deep_gap)
    }
  } by {
    fitting_on_the_grid(room, pieces, place, walls, shift, last)
  }

  gaps = try nearest_free(zones, last, present_offset(walls, room, pieces))
  walls.with_gaps(gaps.x, gaps.y)
}

// Where the sofa stands now, on the grid of gaps from these walls.
fn present_offset(walls: WallChoice, room: Room, pieces: [Piece]) -> Offset {
  require not pieces.is_empty()
  claim every other: Place {
    if is_measured_from(other, walls) {
      move_to(other, room, pieces) == squared_distance(result, other.side_gap, other.deep_gap)
    }
  }

  slack = room.size.slack(pieces)
  (now, origin) = (offset_of(room.place, slack), offset_of(walls.with_gaps(0, 0), slack))
  Offset {
    x: if walls.across == :right { origin.x - now.x } else { now.x - origin.x },
    y: if walls.deep == :front { origin.y - now.y } else { now.y - origin.y },
  }
}

// `shift` puts the sofa at the walls, with no gap from either. These are its shifts with gaps.
spec fn right_with(gap: Int, walls: WallChoice, shift: Point) -> Int {
  if walls.across == :right { shift.x - gap * units_per_cm } else { shift.x + gap * units_per_cm }
}

spec fn forward_with(gap: Int, walls: WallChoice, shift: Point) -> Int {
  if walls.deep == :front { shift.y - gap * units_per_cm } else { shift.y + gap * units_per_cm }
}

fn zones_from(walls: WallChoice, shift: Point, room: Room, pieces: [Piece]) -> List<Zone> {
  claim every x: Int {
    every y: Int {
      is_unblocked(result, x, y) == every piece in pieces {
        misses_obstacles(
          piece.reach,
          right_with(x, walls, shift),
          forward_with(y, walls, shift),
          room,
        )
      }
    }
  }

  pieces.flat_map(piece => zones_for(piece.reach, walls, shift, room))
}

fn zones_for(reach: Patch, walls: WallChoice, shift: Point, room: Room) -> List<Zone> {
  claim every x: Int {
    every y: Int {
      is_unblocked(result, x, y)
        == misses_obstacles(reach, right_with(x, walls, shift), forward_with(y, walls, shift), room)
    }
  }

  room.obstacles.map(obstacle => zone_of(reach, obstacle.area(room.size).patch(), walls, shift))
}

// The gaps at which a piece would overlap the obstacle.
fn zone_of(reach: Patch, obstacle: Patch, walls: WallChoice, shift: Point) -> Zone {
  claim every x: Int {
    every y: Int {
      blocks(result, x, y) == reach.overlaps_after(
        right_with(x, walls, shift),
        forward_with(y, walls, shift),
        obstacle,
      )
    }
  }

  piece = reach.shifted(shift)
  var x = moves_onto(piece.x, obstacle.x), y = moves_onto(piece.y, obstacle.y)
  var sum = moves_onto(piece.sum, obstacle.sum)
  var difference = moves_onto(piece.difference, obstacle.difference)

  // A gap from the right or the front wall moves the sofa the other way.
  if walls.across == :right {
    (x, sum, difference) = (negated(x), negated(difference), negated(sum))
  }

  if walls.deep == :front { (y, sum, difference) = (negated(y), difference, sum) }
  Zone { x, y, sum, difference }
}

// The moves, in whole centimeters, after which the spans overlap.
fn moves_onto(moving: Span, fixed: Span) -> Stretch {
  Stretch {
    low: (fixed.low - moving.high).floor_div(units_per_cm),
    high: (fixed.high - moving.low).ceil_div(units_per_cm),
  }
}

fn negated(moves: Stretch) -> Stretch { Stretch { low: -moves.high, high: -moves.low } }
