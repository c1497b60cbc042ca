// A piece that's placed at the reflection of another's right side is that piece's mirror image.
part of piece

pub proof fn footprints_reflect(piece: Piece, image: Piece, axis: Int) {
  require image.module.kind == piece.module.kind.mirrored()
  require image.left.is_reflection_of(piece.right, axis)
  claim image.footprint.is_reflection_of(piece.footprint, axis)

  prove shape_of(image.module.kind) == shape_of(piece.module.kind)

  sides_reflect(shape_of(piece.module.kind), piece.left, piece.right, image.left, image.right, axis)
  patches_reflect(piece, image, axis)
}

proof fn sides_reflect(
  shape: Shape,
  left: Edge,
  right: Edge,
  image_left: Edge,
  image_right: Edge,
  axis: Int,
) {
  require are_sides_of(shape, left, right) and are_sides_of(shape, image_left, image_right)
  require image_left.is_reflection_of(right, axis)
  claim image_right.is_reflection_of(left, axis)

  floor.points_reflect(right, image_left, axis, -shape.half_width, shape.pivot)
}

proof fn patches_reflect(piece: Piece, image: Piece, axis: Int) {
  require image.module.kind == piece.module.kind.mirrored()
  require image.left.is_reflection_of(piece.right, axis)
    and image.right.is_reflection_of(piece.left, axis)
  claim image.footprint.is_reflection_of(piece.footprint, axis)
  claim image.sweep.is_reflection_of(piece.sweep, axis)
  claim image.reach.is_reflection_of(piece.reach, axis)

  shape = shape_of(piece.module.kind)
  prove shape_of(image.module.kind) == shape
  corners_reflect(piece, image, axis, 0, 0)
  corners_reflect(piece, image, axis, 0, shape.length)
  corners_reflect(piece, image, axis, shape.shoulder.0, shape.shoulder.1)

  // The sweep and the reach are built on the footprint, so that comes first.
  prove image.footprint.x.low == axis - piece.footprint.x.high
  prove image.footprint.x.high == axis - piece.footprint.x.low
  prove image.footprint.y == piece.footprint.y
  prove image.footprint.is_reflection_of(piece.footprint, axis)
  corners_reflect(piece, image, axis, 0, -lean)
  corners_reflect(piece, image, axis, 0, depth + footrest)
  prove image.reach.is_reflection_of(piece.reach, axis)
  corners_reflect(piece, image, axis, 0, depth + footrest - bevel)
  corners_reflect(piece, image, axis, bevel, depth + footrest)
}

proof fn corners_reflect(piece: Piece, image: Piece, axis: Int, inward: u8, forward: i16) {
  require image.left.is_reflection_of(piece.right, axis)
    and image.right.is_reflection_of(piece.left, axis)
  claim if on_both_sides(piece.left, piece.right, inward, forward) returns patch {
    if on_both_sides(image.left, image.right, inward, forward) returns reflection {
      reflection.is_reflection_of(patch, axis)
    }
  }

  floor.points_reflect(piece.left, image.right, axis, inward, forward)
  floor.points_reflect(piece.right, image.left, axis, -inward, forward)
}
