// The pieces on each side of a joint keep a sofa's rules once they have an arm there.
part of split

proof fn seats_on_each_side(sofa: Sofa, joint: Int) {
  require 0 < joint < sofa.pieces.size
  claim count_seats(sofa.pieces[..joint]) == joint - Int(sofa.is_finished_at(:left))
  claim count_seats(sofa.pieces[joint..])
    == sofa.pieces.size - joint - Int(sofa.is_finished_at(:right))
  claim sofa.seats() == count_seats(sofa.pieces[..joint]) + count_seats(sofa.pieces[joint..])
}

// The arm stands where the next seat stood, and that was clear of everything.
proof fn first_half_is_a_sofa(sofa: Sofa, joint: Int, arm: Piece, half: [Piece]) {
  require 0 < joint < sofa.pieces.size and half == sofa.pieces[..joint] + [arm]
  require arm.module.kind == :right_arm and arm.left == sofa.pieces[joint].left
  claim count_seats(half) == count_seats(sofa.pieces[..joint])
  claim joints_match(half) and joints_are_closed(half)
  claim if sofa.pieces[joint].module.kind.is_seating() { nothing_overlaps(half) } by {
    arm_stays_within(sofa.pieces[joint], arm)
    prove every at in 0..joint { sofa.pieces[at].is_clear_of(arm) }
  }
}

proof fn second_half_is_a_sofa(sofa: Sofa, joint: Int, arm: Piece, half: [Piece]) {
  require 0 < joint < sofa.pieces.size and half == [arm] + sofa.pieces[joint..]
  require arm.module.kind == :left_arm and arm.right == sofa.pieces[joint].left
  claim count_seats(half) == count_seats(sofa.pieces[joint..])
  claim joints_match(half) and joints_are_closed(half)
  claim if sofa.pieces[joint - 1].module.kind.is_seating() { nothing_overlaps(half) } by {
    arm_stays_within(sofa.pieces[joint - 1], arm)
    prove every at in joint..sofa.pieces.size { arm.is_clear_of(sofa.pieces[at]) }
  }
}

// Placing the new arms doesn't overflow. A proof knows nothing of them without this.
pub spec fn arms_have_places(sofa: Sofa, seats: Int) -> Bool {
  if not (sofa.hides_every_connector() and 2 <= seats <= sofa.seats() - 2) { return true }
  edge = sofa.pieces[seats + 1].left
  spare_arms_for(sofa) returns _
    and Piece(spare_arms_for(sofa)[0], edge) returns _
    and Piece.ending_at(spare_arms_for(sofa)[1], edge) returns _
}

// A mirror image splits at the same joints, counted from the other end.
pub proof fn splits_reflect(sofa: Sofa, image: Sofa) {
  require image.is_mirror_image_of(sofa) and image.seats() == sofa.seats()
  require every cut in 0..sofa.seats() {
    arms_have_places(sofa, cut) and arms_have_places(image, cut)
  }

  claim every cut: Int {
    if splits_at(sofa, cut) { splits_at(image, sofa.seats() - cut) }
  } by {
    split_reflects(sofa, image, cut)
  }
}

proof fn split_reflects(sofa: Sofa, image: Sofa, cut: Int) {
  require image.is_mirror_image_of(sofa) and splits_at(sofa, cut)
  require arms_have_places(sofa, cut) and arms_have_places(image, sofa.seats() - cut)
  claim splits_at(image, sofa.seats() - cut)

  (joint, twin) = (cut + 1, sofa.seats() - cut + 1)
  prove sofa.is_finished() and image.is_finished() and image.seats() == sofa.seats()
  prove sofa.pieces.size == sofa.seats() + 2
  prove sofa.is_mirror_image_of(image)
  halves_reflect(
    sofa,
    image,
    joint,
    Piece(spare_arms_for(sofa)[0], sofa.pieces[joint].left),
    Piece.ending_at(spare_arms_for(image)[1], image.pieces[twin].left),
  )
  halves_reflect(
    image,
    sofa,
    twin,
    Piece(spare_arms_for(image)[0], image.pieces[twin].left),
    Piece.ending_at(spare_arms_for(sofa)[1], sofa.pieces[joint].left),
  )
}

// The sofa's first half is a mirror image of its image's second half.
proof fn halves_reflect(sofa: Sofa, image: Sofa, joint: Int, arm: Piece, image_arm: Piece) {
  require image.is_mirror_image_of(sofa) and 0 < joint < sofa.pieces.size
  require arm.module.kind == :right_arm and arm.left == sofa.pieces[joint].left
  require image_arm.module.kind == :left_arm
    and image_arm.right == image.pieces[sofa.pieces.size - joint].left

  spec first = sofa.pieces[..joint] + [arm]
  spec second = [image_arm] + image.pieces[sofa.pieces.size - joint..]
  claim is_closed_in(first) == is_closed_in(second)

  axis = sofa.pieces[0].left.back.x + sofa.pieces[sofa.pieces.size - 1].right.back.x
  prove sofa.pieces[joint - 1].right == arm.left
  footprints_reflect(image_arm, arm, axis)
  prove every at in 1..=joint { second[at].is_mirror_image_of(first[joint - at], axis) }
  prove are_mirror_images(first, second, axis)

  // If either is closed in, so is the other.
  closing_in_reflects(first, second, axis)
  closing_in_reflects(second, first, axis)
}
