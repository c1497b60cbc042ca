// The pieces on each side of a joint keep a sofa's rules once they have an arm there.
part of split

proof fn seats_on_each_side(sofa: Sofa, joint: Int) {
  require 0 < joint < sofa.pieces.size
  claim count_seats(sofa.pieces[..joint]) == joint - Int(sofa.is_finished_at(:left))
  claim count_seats(sofa.pieces[joint..])
    == sofa.pieces.size - joint - Int(sofa.is_finished_at(:right))
  claim sofa.seats() == count_seats(sofa.pieces[..joint]) + count_seats(sofa.pieces[joint..])
}

// The arm stands where the next seat stood, and that was clear of everything.
proof fn first_half_is_a_sofa(sofa: Sofa, joint: Int, arm: Piece, half: [Piece]) {
  require 0 < joint < sofa.pieces.size and half == sofa.pieces[..joint] + [arm]
  require arm.module.kind == :right_arm and arm.left == sofa.pieces[joint].left
  claim count_seats(half) == count_seats(sofa.pieces[..joint])
  claim joints_match(half) and joints_are_closed(half)
  claim if sofa.pieces[joint].module.kind.is_seating() { nothing_overlaps(half) } by {
    arm_fits_in(sofa.pieces[joint], arm)
    prove every at in 0..joint { sofa.pieces[at].is_clear_of(arm) }
  }
}

proof fn second_half_is_a_sofa(sofa: Sofa, joint: Int, arm: Piece, half: [Piece]) {
  require 0 < joint < sofa.pieces.size and half == [arm] + sofa.pieces[joint..]
  require arm.module.kind == :left_arm and arm.right == sofa.pieces[joint].left
  claim count_seats(half) == count_seats(sofa.pieces[joint..])
  claim joints_match(half) and joints_are_closed(half)
  claim if sofa.pieces[joint - 1].module.kind.is_seating() { nothing_overlaps(half) } by {
    arm_fits_in(sofa.pieces[joint - 1], arm)
    prove every at in joint..sofa.pieces.size { arm.is_clear_of(sofa.pieces[at]) }
  }
}
