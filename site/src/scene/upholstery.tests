import ../rules/catalog { Module }
import ../rules/floor { Heading }
import ../rules/piece { Piece, Posture }
import ./helpers { is_over }

test "a piece's outline fills the floor that the rules give it, and no more" (
  kind: Kind,
  heading: Heading,
  posture: Posture,
) {
  placed = Piece(Module { kind, fabric: :oat }, Edge.at_origin(heading))
  blocks = blocks_of(kind, if posture == :reclined { 1.0 } else { 0.0 })
  points = blocks.flat_map(part => part.outline(kind)).map(point => on_floor(point, placed.left))
  patch = placed.patch(posture)
  expect points.all(point => is_over(point, patch))
  if heading == 0 {
    expect points.any(point => point.y < to_cm(patch.y.low) + 4.0)
    expect points.any(point => point.y > to_cm(patch.y.high) - 4.0)
  }
}

test "a piece is drawn with as many legs as are ordered for it" (kind: Kind) {
  expect blocks_of(kind, 1.0).count(part => part.center.z == part.half.z) == kind.legs
}
