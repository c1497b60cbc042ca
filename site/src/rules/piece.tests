import ./floor { Heading, Point, units_per_cm }

fn placed(kind: Kind, edge: Edge = Edge.at_origin(0)) -> Piece {
  Piece(Module { kind, fabric: :oat }, edge)
}

fn size(piece: Piece, posture: Posture) -> (Int, Int) {
  patch = piece.patch(posture)
  (patch.x.whole_cm(), patch.y.whole_cm())
}

test "only a recliner grows when it's opened" {
  expect size(placed(:recliner), :upright) == (80, 96)
  expect size(placed(:recliner), :reclined) == (80, 180)
  expect size(placed(:lounger), :reclined) == (88, 164)
  expect size(placed(:seat, Edge.at_origin(2)), :reclined) == (96, 76)
}

test "a corner turns the chain toward the viewer" {
  back = Point { x: 96 * units_per_cm, y: 96 * units_per_cm }
  expect placed(:corner).right == Edge { back, heading: 2 }
}

test "eight wedges come back to exactly where they began" {
  kind = each(Kind.wedge, Kind.outward_wedge)
  var edge = Edge.at_origin(0)
  for _ in 0..8 { edge = placed(kind, edge).right }
  expect edge == Edge.at_origin(0)
}

test "a piece can be placed by either side" (kind: Kind, heading: Heading) {
  piece = placed(kind, Edge.at_origin(heading))
  expect Piece.ending_at(piece.module, piece.right) == piece
}

test "any two neighbors touch without overlapping, at every heading" {
  for heading in 0..8 {
    for first in Kind.all.map(kind => placed(kind, Edge.at_origin(heading))) {
      expect not first.is_clear_of(first)
      expect Kind.all.all(kind => first.is_clear_of(placed(kind, first.right)))
    }
  }
}
