// A piece as it's seen from above, in centimeters.
import ../rules/floor { Edge }
import ../rules/piece { Piece, Posture }
import ../scene/upholstery { Vector, blocks_of, to_cm }

pub view PieceDrawing(piece: Piece, posture: Posture) {
  live kind = piece.module.kind
  live blocks = blocks_of(@kind, if posture == :reclined { 1.0 } else { 0.0 })

  <g
    class="drawing"
    data-kind={@kind.name}
    transform={transform_to(piece.left)}
    style.color={piece.module.fabric.color}
  >
    for at, block in @blocks key at {
      <polygon class={block.role.name} points={points_text(block.outline(@kind))}/>
    }
  </g>
}

pub fn transform_to(edge: Edge) -> Text {
  "translate({to_cm(edge.back.x).to_fixed(1)} {to_cm(edge.back.y).to_fixed(1)}) rotate({edge.heading * 45})"
}

fn points_text(points: [Vector]) -> Text {
  points.map(point => "{point.x.to_fixed(1)},{point.y.to_fixed(1)}").join(" ")
}
