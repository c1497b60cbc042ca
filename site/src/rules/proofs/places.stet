// The points of the search's grid are just the places that are inside the walls.
part of search

proof fn fitting_from_a_corner(
  room: Room,
  pieces: [Piece],
  place: Place,
  corner: Place,
  shift: Point,
  last: Point,
) {
  require not pieces.is_empty()
  require has_walls_of(place, corner)

  spec floor = extent(pieces, :reclined)

  require shift.x == shift_across(floor.x, room.size.width, corner.across, 0)
  require shift.y == shift_deep(floor.y, room.size.depth, corner.deep, 0)
  require room.size.slack(pieces) returns _

  spec slack = room.size.slack(pieces)

  require last.x
    == if corner.across == :centered { min(slack.cm_across(), 0) } else { slack.cm_across() }
  require last.y == slack.cm_deep()

  spec right = right_with(place.side_gap, corner, shift)
  spec forward = forward_with(place.deep_gap, corner, shift)
  claim fits_at(room, pieces, place)
    == (place.side_gap <= last.x
      and place.deep_gap <= last.y
      and every piece in pieces { misses_obstacles(piece.reach, right, forward, room) })
}
