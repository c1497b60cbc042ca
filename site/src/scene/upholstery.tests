import ../rules/catalog { Module }
import ../rules/floor { Heading }
import ../rules/piece { Piece, Posture }
import ../rules/sofa { Sofa, lay_out }
import ./helpers { is_over }

test "a piece's outline fills the floor that the rules give it, and no more" (
  kind: Kind,
  heading: Heading,
  posture: Posture,
) {
  placed = Piece(Module { kind, fabric: :oat }, Edge.at_origin(heading))
  blocks = blocks_of(kind, if posture == :reclined { 1.0 } else { 0.0 })
  points = blocks.flat_map(part => part.outline(kind)).map(point => on_floor(point, placed.left))
  patch = placed.patch(posture)
  expect points.all(point => is_over(point, patch) and is_over(point, placed.sweep))
  if heading == 0 {
    expect points.any(point => point.y < to_cm(patch.y.low) + 4.0)
    expect points.any(point => point.y > to_cm(patch.y.high) - 4.0)
  }
}

test "a piece is drawn with as many legs as are ordered for it" (kind: Kind) {
  expect blocks_of(kind, 1.0).count(part => part.center.z == part.half.z) == kind.legs
}

fn open_outlines(placed: Piece) -> List<List<Vector>> {
  kind = placed.module.kind
  blocks_of(kind, 1.0).map(part => part.outline(kind).map(point => on_floor(point, placed.left)))
}

// The outline is convex, and goes round clockwise.
fn is_inside(point: Vector, outline: [Vector]) -> Bool {
  for at, start in outline {
    side = outline[(at + 1) % outline.size] - start
    if side.cross(point - start).z < 0.0 { return false }
  }

  true
}

test "two recliners are refused on a curve only if their drawn shapes really would overlap" {
  kinds = [Kind.recliner] + List.filled(each(1..=7), Kind.wedge) + [Kind.recliner]
  pieces = lay_out(Edge.at_origin(each(0..8)), kinds.map(kind => Module { kind, fabric: :oat }))
  (first, last) = (open_outlines(pieces[0]), open_outlines(pieces[pieces.size - 1]))
  if first.any(points => points.any(point => last.any(outline => is_inside(point, outline)))) {
    expect Sofa.of(pieces) fails _
  } else {
    expect Sofa.of(pieces) succeeds
  }
}
