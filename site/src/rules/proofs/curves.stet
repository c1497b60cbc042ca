// What a recliner's beveled corners allow, and that they take nothing away.
part of piece

// The neighbors are covered by `neighbors_never_overlap`.
pub proof fn recliners_share_a_wedge(first: Piece, wedge: Piece, last: Piece) {
  require first.module.kind == :recliner and last.module.kind == :recliner
  require wedge.module.kind == :wedge
  require first.right == wedge.left and wedge.right == last.left
  claim first.is_clear_of(last) by {
    bevels_point_at_the_pivot(first)
    stays_between_its_sides(last)
    reach_holds_sweep(last)
    cases first.right.heading
  }
}

pub proof fn recliners_share_two_wedges(first: Piece, second: Piece, third: Piece, last: Piece) {
  require first.module.kind == :recliner and last.module.kind == :recliner
  require second.module.kind == :wedge and third.module.kind == :wedge
  require first.right == second.left and second.right == third.left and third.right == last.left
  claim first.is_clear_of(last) and first.is_clear_of(third) and second.is_clear_of(last) by {
    bevels_point_at_the_pivot(first)
    bevels_point_at_the_pivot(last)
    stays_between_its_sides(second)
    stays_between_its_sides(third)
  }
}

// Each bevel is in line with the far side of a wedge that's joined there.
proof fn bevels_point_at_the_pivot(piece: Piece) {
  require piece.module.kind == :recliner

  spec pivot = shape_of(:wedge).pivot
  claim is_beyond(piece.sweep, piece.left.point(0, pivot), piece.left.heading + 7)
      and is_beyond(piece.sweep, piece.right.point(0, pivot), piece.right.heading + 5) by {
    cases piece.left.heading
  }
}

// Links and saves were once checked by the whole reach, and none of them may now be refused.
pub proof fn pieces_out_of_reach_never_overlap(first: Piece, second: Piece) {
  require first.reach.is_clear_of(second.reach)
  claim first.is_clear_of(second)

  reach_holds_sweep(first)
  reach_holds_sweep(second)
}

// So a sofa that fits its room has space for all that it passes over.
pub proof fn reach_holds_sweep(piece: Piece) { claim piece.reach.holds(piece.sweep) }
