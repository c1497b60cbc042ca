// A piece keeps to its own side of each of its joints.
part of piece

// The other claims about overlaps would also be true of a check that refused every sofa.
pub proof fn neighbors_never_overlap(first: Piece, second: Piece) {
  require first.right == second.left
  claim first.is_clear_of(second)

  stays_between_its_sides(first)
  stays_between_its_sides(second)
  pieces_out_of_reach_never_overlap(first, second)
}

// Whether the whole patch is at least as far along the heading as the point is.
spec fn is_beyond(patch: Patch, point: Point, heading: Int) -> Bool {
  match heading % 8 {
    0 => patch.x.low >= point.x
    1 => patch.sum.low >= point.x + point.y
    2 => patch.y.low >= point.y
    3 => patch.difference.high <= point.x - point.y
    4 => patch.x.high <= point.x
    5 => patch.sum.high <= point.x + point.y
    6 => patch.y.high <= point.y
    else => patch.difference.low >= point.x - point.y
  }
}

proof fn stays_between_its_sides(piece: Piece) {
  claim is_beyond(piece.reach, piece.left.back, piece.left.heading)
      and is_beyond(piece.reach, piece.right.back, piece.right.heading + 4) by {
    cases piece.module.kind
  }
}
