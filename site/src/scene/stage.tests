import ../rules/starters { Starter }
import ./mesh { Mesh }

test "the whole sofa is in view from all round, in a wide or a narrow window" {
  pieces = Starter.all[each(0..Starter.all.size)].design().sofa.pieces
  points = pieces.flat_map(
    piece => Mesh.of(piece.module.kind, 1.0).vertices
      .map(vertex => on_floor(vertex.position, piece.left))
  )
  rug = Rug.under(pieces)
  for step in 0..12 {
    viewpoint = Viewpoint {}.moved(F64(step) / 2.0, F64(step % 3 - 1))
    camera = Camera.on(rug, viewpoint, if step % 2 == 0 { 2.2 } else { 0.8 })
    expect points.all(
      point => camera.matrix.project(y_up(point)) is some(seen) and seen.max_abs_component() < 1.0
    )
  }
}

test "only a new piece is lowered in, and the stage comes to rest" {
  pieces = Starter.family.design().sofa.pieces
  goal = Stage.at_rest(pieces, :reclined)
  var stage = Stage.at_rest(pieces[1..], :upright).toward(goal, 0.05)
  expect stage.arrivals[0].height > 0.0 and stage.arrivals[1..] == goal.arrivals[1..]
  for _ in 0..30 { stage = stage.toward(goal, 0.05) }
  expect stage == goal
}
