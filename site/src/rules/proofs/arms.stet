// An arm that's put in a seat's place needs no floor that the seat didn't have.
part of piece

pub proof fn arm_stays_within(seat: Piece, arm: Piece) {
  require seat.module.kind.is_seating()
  require (arm.module.kind == :right_arm and arm.left == seat.left)
    or (arm.module.kind == :left_arm and arm.right == seat.right)
  claim seat.reach.holds(arm.reach) and seat.sweep.holds(arm.sweep)

  footprint_is_least_patch(seat, seat.footprint)
  corners_stay_within(seat.footprint, seat.module.kind, seat.left, seat.right, arm.left, arm.right)
  footprint_is_least_patch(arm, seat.footprint)

  // The seat's footprint has the arm's corners, and the arm's is the least patch that has them.
  prove seat.footprint.holds(arm.footprint)
  opening_keeps_the_footprint(seat)
}

proof fn opening_keeps_the_footprint(piece: Piece) {
  claim piece.reach.holds(piece.footprint) and piece.sweep.holds(piece.footprint)
}

spec fn has_point(patch: Patch, edge: Edge, along: Int, forward: Int) -> Bool {
  (x, y) = (edge.x_at(along, forward), edge.y_at(along, forward))
  patch.x.low <= x <= patch.x.high
    and patch.y.low <= y <= patch.y.high
    and patch.sum.low <= x + y <= patch.sum.high
    and patch.difference.low <= x - y <= patch.difference.high
}

spec fn has_twins(patch: Patch, left: Edge, right: Edge, inward: Int, forward: Int) -> Bool {
  has_point(patch, left, inward, forward) and has_point(patch, right, -inward, forward)
}

spec fn has_corners(patch: Patch, shape: Shape, left: Edge, right: Edge) -> Bool {
  has_twins(patch, left, right, 0, 0)
    and has_twins(patch, left, right, 0, shape.length)
    and has_twins(patch, left, right, shape.shoulder.0, shape.shoulder.1)
}

proof fn footprint_is_least_patch(piece: Piece, patch: Patch) {
  claim patch.holds(piece.footprint)
    == has_corners(patch, shape_of(piece.module.kind), piece.left, piece.right)
}

proof fn corners_stay_within(
  patch: Patch,
  kind: Kind,
  left: Edge,
  right: Edge,
  arm_left: Edge,
  arm_right: Edge,
) {
  require kind.is_seating() and are_sides_of(shape_of(kind), left, right)
  require are_sides_of(shape_of(:left_arm), arm_left, arm_right)
  require arm_left == left or arm_right == right
  require has_corners(patch, shape_of(kind), left, right)
  claim has_corners(patch, shape_of(:left_arm), arm_left, arm_right) by {
    cases kind
    cases left.heading
  }
}
