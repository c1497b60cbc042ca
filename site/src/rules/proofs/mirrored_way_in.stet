// A chain's mirror image has the same way in, counted from the other end.
part of way_in

// Only the shapes matter here, and not the covers.
pub spec fn are_mirror_images(pieces: [Piece], images: [Piece], axis: Int) -> Bool {
  images.size == pieces.size and every at in 0..pieces.size {
    twin = pieces[pieces.size - 1 - at]
    images[at].module.kind == twin.module.kind.mirrored()
      and images[at].footprint.is_reflection_of(twin.footprint, axis)
  }
}

proof fn turns_reflect(pieces: [Piece], images: [Piece], axis: Int, from: Int, to: Int) {
  require are_mirror_images(pieces, images, axis) and 0 <= from <= to <= pieces.size
  claim images[from..to].sum(turn_of) == pieces[pieces.size - to..pieces.size - from].sum(turn_of)

  if from < to { turns_reflect(pieces, images, axis, from, to - 1) }
}

proof fn pair_reflects(pieces: [Piece], images: [Piece], axis: Int, earlier: Int, later: Int) {
  require are_mirror_images(pieces, images, axis) and 0 <= earlier < later < pieces.size

  spec last = pieces.size - 1
  claim are_facing(images, earlier, later) == are_facing(pieces, last - later, last - earlier)
  claim cm_between(images, earlier, later) == cm_between(pieces, last - later, last - earlier)

  turns_reflect(pieces, images, axis, earlier + 1, later)
}

proof fn way_in_reflects(pieces: [Piece], images: [Piece], axis: Int) {
  require are_mirror_images(pieces, images, axis)
  claim if way_in(images) is some(image) { way_in(pieces) is some(way) and way.cm <= image.cm }

  if way_in(images) is some(image) {
    pair_reflects(pieces, images, axis, image.earlier, image.later)
  }
}

pub proof fn closing_in_reflects(pieces: [Piece], images: [Piece], axis: Int) {
  require are_mirror_images(pieces, images, axis)
  claim if is_closed_in(images) { is_closed_in(pieces) }

  prove every later in 0..images.size {
    every earlier in 0..later {
      if are_facing(images, earlier, later)
          and images[earlier].footprint.is_within(60, images[later].footprint) {
        is_closed_in(pieces)
      }
    }
  } by {
    turns_reflect(pieces, images, axis, earlier + 1, later)
    prove pieces[pieces.size - 1 - later].footprint.is_within(
      60,
      pieces[pieces.size - 1 - earlier].footprint,
    )
  }
}
