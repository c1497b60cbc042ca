// A piece as it's seen from above, in centimeters.
import ../rules/catalog { Module }
import ../rules/floor { Edge, to_cm }
import ../rules/piece { Piece, Posture, extent }
import ../scene/upholstery { Vector, blocks_of }

pub view PieceDrawing(piece: Piece, posture: Posture) {
  live kind = piece.module.kind
  live blocks = blocks_of(@kind, if posture == :reclined { 1.0 } else { 0.0 })

  <g
    class="drawing"
    data-kind={@kind.name}
    data-fabric={piece.module.fabric.name}
    transform={transform_to(piece.left)}
    style.color={piece.module.fabric.color}
  >
    for at, block in @blocks key at {
      <polygon class={block.role.name} points={points_text(block.outline(@kind))}/>
    }
  </g>
}

// Thumbnails share one scale, so that pieces can be compared.
pub view Thumbnail(module: Module) {
  alone = Piece(module, Edge.at_origin(0))
  (x, y) = (alone.reach.x, alone.reach.y)

  <svg class="thumbnail" viewBox="-95 -95 190 190" aria-hidden="true">
    <g transform="translate({to_cm(x.low + x.high) / -2.0} {to_cm(y.low + y.high) / -2.0})">
      <PieceDrawing piece={alone} posture={:reclined}/>
    </g>
  </svg>
}

// A whole sofa, as large as its box allows.
pub view Sketch(pieces: List<Piece>, ...svg) {
  floor = extent(pieces, :upright)
  (left, top) = (to_cm(floor.x.low) - 4.0, to_cm(floor.y.low) - 4.0)
  <svg
    class="sketch"
    viewBox="{left} {top} {floor.x.whole_cm() + 8} {floor.y.whole_cm() + 8}"
    aria-hidden="true"
    ...
  >
    for at, piece in pieces key at { <PieceDrawing piece={piece} posture={:upright}/> }
  </svg>
}

pub fn transform_to(edge: Edge) -> Text {
  "translate({to_cm(edge.back.x).to_fixed(1)} {to_cm(edge.back.y).to_fixed(1)}) rotate({edge.heading * 45})"
}

fn points_text(points: [Vector]) -> Text {
  points.map(point => "{point.x.to_fixed(1)},{point.y.to_fixed(1)}").join(" ")
}
