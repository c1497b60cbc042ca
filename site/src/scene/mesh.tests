import ../rules/catalog { Module }
import ../rules/floor { Edge }
import ../rules/piece { Piece }
import ./helpers { is_over }

test "no part of a piece leaves its own floor, at any stage of reclining" {
  kind = Kind.all[each(0..Kind.all.size)]
  placed = Piece(Module { kind, fabric: :oat }, Edge.at_origin(0))
  expect Mesh.of(kind, 0.0).vertices.all(vertex => is_over(vertex.position, placed.footprint))
  for openness in [0.2, 0.4, 0.6, 0.8, 1.0] {
    expect Mesh.of(kind, openness).vertices.all(
      vertex => is_over(vertex.position, placed.sweep) and is_over(vertex.position, placed.reach)
    )
  }
}

test "the top of a piece faces up, and each triangle has its corners" {
  mesh = Mesh.of(Kind.all[each(0..Kind.all.size)], 1.0)
  expect mesh.vertices.max_by(vertex => vertex.position.z) is some(top) and top.normal.z > 0.9
  expect mesh.indices.all(index => index < mesh.vertices.size)
}
