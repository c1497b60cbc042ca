// Whether a sofa fits its room, and what it meets if it doesn't.
//
// The room's floor has the back left corner at its origin. A sofa's pieces keep the positions that
// they were laid out in, and are shifted onto that floor to be judged.
import ./floor { Offset, Patch, Point, Span, halves_per_cm, units_per_cm }
import ./obstacle { Wall }
import ./piece { Piece, Posture, extent }
import ./place { Across, Deep, Place }
import ./room { Room, Slack }

// How far a sofa that spans `floor` is shifted, to stand `gap` centimeters from its wall.
pub spec fn shift_across(floor: Span, width: Int, across: Across, gap: Int) -> Int {
  match across {
    :left => gap * units_per_cm - floor.low
    :centered => (width * units_per_cm - (floor.high - floor.low)) / 2 - floor.low
    :right => (width - gap) * units_per_cm - floor.high
  }
}

pub spec fn shift_deep(floor: Span, depth: Int, deep: Deep, gap: Int) -> Int {
  match deep {
    :back => gap * units_per_cm - floor.low
    :front => (depth - gap) * units_per_cm - floor.high
  }
}

// How far a sofa in this place is from the left wall and from the back wall.
pub fn offset_of(place: Place, slack: Slack) -> Offset {
  (side_gap, deep_gap) = (place.side_gap * halves_per_cm, place.deep_gap * halves_per_cm)
  Offset {
    x: match place.across {
      :left => side_gap
      :centered => slack.across
      :right => 2 * slack.across - side_gap
    },
    y: match place.deep {
      :back => deep_gap
      :front => 2 * slack.deep - deep_gap
    },
  }
}

pub fn shift_into(room: Room, pieces: [Piece]) -> Point {
  require not pieces.is_empty()

  spec whole = extent(pieces, :reclined)
  claim result.x == shift_across(whole.x, room.size.width, room.place.across, room.place.side_gap)
  claim result.y == shift_deep(whole.y, room.size.depth, room.place.deep, room.place.deep_gap)

  floor = extent(pieces, :reclined)
  offset = offset_of(room.place, room.size.slack_around(floor))
  Point { x: offset.x / 2 - floor.x.low, y: offset.y / 2 - floor.y.low }
}

// The part of the room's floor that the sofa spans.
pub fn extent_in(room: Room, pieces: [Piece], posture: Posture) -> Patch {
  extent(pieces, posture).shifted(shift_into(room, pieces))
}

// The number is an obstacle's position in the room's list.
pub type Barrier = wall(Wall) | obstacle(Int)

pub spec fn meets(patch: Patch, right: Int, forward: Int, room: Room, barrier: Barrier) -> Bool {
  match barrier {
    :wall(:left) => patch.x.low + right < 0
    :wall(:right) => patch.x.high + right > room.size.width * units_per_cm
    :wall(:back) => patch.y.low + forward < 0
    :wall(:front) => patch.y.high + forward > room.size.depth * units_per_cm
    :obstacle(at) => 0 <= at < room.obstacles.size
      and patch.overlaps_after(right, forward, room.obstacles[at].area(room.size).patch())
  }
}

// Whether a piece meets the barrier, when the sofa has these gaps from these walls.
pub spec fn meets_at(
  room: Room,
  pieces: [Piece],
  place: Place,
  patch: Patch,
  barrier: Barrier,
) -> Bool {
  floor = extent(pieces, :reclined)
  right = shift_across(floor.x, room.size.width, place.across, place.side_gap)
  forward = shift_deep(floor.y, room.size.depth, place.deep, place.deep_gap)
  meets(patch, right, forward, room, barrier)
}

pub spec fn fits_at(room: Room, pieces: [Piece], place: Place) -> Bool {
  floor = extent(pieces, :reclined)
  right = shift_across(floor.x, room.size.width, place.across, place.side_gap)
  forward = shift_deep(floor.y, room.size.depth, place.deep, place.deep_gap)
  every piece in pieces { has_space(piece.reach, right, forward, room) }
}

spec fn has_space(patch: Patch, right: Int, forward: Int, room: Room) -> Bool {
  is_inside_walls(patch, right, forward, room) and misses_obstacles(patch, right, forward, room)
}

pub spec fn is_inside_walls(patch: Patch, right: Int, forward: Int, room: Room) -> Bool {
  0 <= patch.x.low + right
    and patch.x.high + right <= room.size.width * units_per_cm
    and 0 <= patch.y.low + forward
    and patch.y.high + forward <= room.size.depth * units_per_cm
}

pub spec fn misses_obstacles(patch: Patch, right: Int, forward: Int, room: Room) -> Bool {
  every obstacle in room.obstacles {
    not patch.overlaps_after(right, forward, obstacle.area(room.size).patch())
  }
}

fn barriers_met(patch: Patch, shift: Point, room: Room) -> List<Barrier> {
  claim every barrier: Barrier {
    result.has(barrier) == meets(patch, shift.x, shift.y, room, barrier)
  }

  claim result.is_empty() == has_space(patch, shift.x, shift.y, room)

  placed = patch.shifted(shift)
  var met = List<Barrier>()
  if placed.x.low < 0 { met.push(:wall(:left)) }
  if placed.x.high > room.size.width * units_per_cm { met.push(:wall(:right)) }
  if placed.y.low < 0 { met.push(:wall(:back)) }
  if placed.y.high > room.size.depth * units_per_cm { met.push(:wall(:front)) }
  for at, obstacle in room.obstacles {
    if not placed.is_clear_of(obstacle.area(room.size).patch()) { met.push(:obstacle(at)) }
  }

  met
}

// `at` is the piece's position in the chain.
pub data Clash { at: Int, barrier: Barrier, is_only_open: Bool }

// They go from the left end of the sofa to the right.
pub fn clashes(room: Room, pieces: [Piece]) -> List<Clash> {
  require not pieces.is_empty()
  claim every clash: Clash { result.has(clash) == is_real(clash, room, pieces) }

  claim result.is_empty() == fits_at(room, pieces, room.place)

  shift = shift_into(room, pieces)
  var found = List<Clash>()
  for at, piece in pieces {
    invariant every clash: Clash {
      found.has(clash) == (clash.at < at and is_real(clash, room, pieces))
    }

    invariant found.is_empty()
      == every done in 0..at { has_space(pieces[done].reach, shift.x, shift.y, room) }

    when_shut = barriers_met(piece.footprint, shift, room)
    found += barriers_met(piece.reach, shift, room)
      .map(barrier => Clash { at, barrier, is_only_open: not when_shut.has(barrier) })
  }

  found
}

spec fn is_real(clash: Clash, room: Room, pieces: [Piece]) -> Bool {
  0 <= clash.at < pieces.size
    and meets_at(room, pieces, room.place, pieces[clash.at].reach, clash.barrier)
    and clash.is_only_open
      != meets_at(room, pieces, room.place, pieces[clash.at].footprint, clash.barrier)
}

pub fn fits(room: Room, pieces: [Piece]) -> Bool {
  require not pieces.is_empty()
  claim result == fits_at(room, pieces, room.place)

  clashes(room, pieces).is_empty()
}

// The harm would be to say that a sofa fits, when some spot under it, with any recliners open, is
// beyond a wall or on an obstacle's floor.
pub proof fn a_sofa_that_fits_meets_nothing(
  room: Room,
  pieces: [Piece],
  at: Int,
  posture: Posture,
  spot: Point,
) {
  require 0 <= at < pieces.size and pieces[at].patch(posture).surrounds(spot)
  claim if fits(room, pieces) returns true {
    if shift_into(room, pieces) returns shift {
      spec x = spot.x + shift.x
      spec y = spot.y + shift.y
      0 < x < room.size.width * units_per_cm
        and 0 < y < room.size.depth * units_per_cm
        and every obstacle in room.obstacles { not obstacle.area(room.size).covers(x, y) }
    }
  }

  prove pieces[at].reach.surrounds(spot)
}
