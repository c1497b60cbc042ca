// The points of the search's grid are just the places that are inside the walls.
part of search

proof fn fitting_on_the_grid(
  room: Room,
  pieces: [Piece],
  place: Place,
  walls: WallChoice,
  shift: Point,
  last: GridPoint,
) {
  require not pieces.is_empty()
  require is_measured_from(place, walls)

  spec floor = extent(pieces, :reclined)

  require shift.x == shift_across(floor.x, room.size.width, walls.across, 0)
  require shift.y == shift_deep(floor.y, room.size.depth, walls.deep, 0)
  require room.size.slack(pieces) returns _

  spec slack = room.size.slack(pieces)

  require last.x
    == if walls.across == :centered { min(slack.cm_across(), 0) } else { slack.cm_across() }
  require last.y == slack.cm_deep()

  spec right = right_with(place.side_gap, walls, shift)
  spec forward = forward_with(place.deep_gap, walls, shift)
  claim fits_at(room, pieces, place)
    == (place.side_gap <= last.x
      and place.deep_gap <= last.y
      and every piece in pieces { misses_obstacles(piece.reach, right, forward, room) })
}
