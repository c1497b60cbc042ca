// The sofa from above, with its joints and its measurements.
import vectors { vec3 }
import ../rules/fit { fits, floor_around }
import ../rules/floor { Edge, Patch }
import ../rules/piece { Piece, depth, extent, footrest, lean }
import ../scene/upholstery { bent, on_floor, to_cm, width_of }
import ../studio
import ./chain { open_menu_for }
import ./closed_in { GapMark }
import ./drawing { PieceDrawing, transform_to }

const sheet_width = 500.0
const sheet_height = 360.0
const margin = 46.0

// How centimeters on the floor become points on the sheet.
data Framing { scale: F64, x: F64, y: F64 }

fn Framing.around(floor: Patch) -> Framing {
  across = (sheet_width - 2.0 * margin) / F64(floor.x.whole_cm())
  down = (sheet_height - 2.0 * margin) / F64(floor.y.whole_cm())
  scale = min(min(across, down), 1.4)
  Framing {
    scale,
    x: (sheet_width - scale * to_cm(floor.x.low + floor.x.high)) / 2.0,
    y: (sheet_height - scale * to_cm(floor.y.low + floor.y.high)) / 2.0,
  }
}

pub view Plan() {
  live pieces = studio.previewed?.pieces else studio.shown
  live reach = extent(@pieces, :reclined)
  live walls = if studio.topic == :room { floor_around(studio.room, @pieces) } else { none }
  live framing = Framing.around(@reach.joined(@walls else @reach))

  <section class="plan" class.apart={studio.halves is not none} aria-label="From above">
    <h2>"From above"</h2>
    <svg viewBox="0 0 {sheet_width} {sheet_height}" role="img" aria-label="The sofa from above">
      <g
        class="floor"
        style.transform="translate({@framing.x}px, {@framing.y}px) scale({@framing.scale})"
      >
        if @walls is some(walls) {
          <Walls floor={walls} is_tight={not fits(studio.room, @pieces)}/>
        }
        for at, piece in @pieces key at {
          <PlacedPiece
            piece={piece}
            on.click={open_menu_for(studio.sofa.pieces.find(piece) else return)}
          />
        }
        <Connectors pieces={@pieces}/>
        <SeatNumbers pieces={@pieces}/>
        if studio.halves is none {
          <Measurements
            floor={extent(@pieces, studio.posture)}
            reach={@reach}
            scale={@framing.scale}
          />
          if studio.previewed?.flaw is none { <GapMark pieces={@pieces} scale={@framing.scale}/> }
        }
      </g>
    </svg>
    <Caption/>
  </section>
}

view Caption() {
  if studio.previewed?.refusal() is some(reason) {
    <p class="caption danger">{reason}</p>
  } else if studio.previewed is not none {
    <p class="caption muted">"This is a preview."</p>
  } else if not studio.sofa.is_finished() {
    <p class="caption warning">"A striped side is unfinished, and needs an arm or a panel."</p>
  } else if studio.halves is none {
    <p class="caption muted">"Pick a piece to change, cover or remove it."</p>
  }
}

view Walls(floor: Patch, is_tight: Bool) {
  <rect
    class="walls"
    class.tight={is_tight}
    x={to_cm(floor.x.low)}
    y={to_cm(floor.y.low)}
    width={floor.x.whole_cm()}
    height={floor.y.whole_cm()}
  />
}

// A click is only a shortcut to the piece's menu in the chain, which a keyboard can reach.
view PlacedPiece(piece: Piece, on.click) {
  live is_proposed = studio.previewed is not none and not studio.sofa.pieces.has(piece)
  live is_clashing = studio.previewed is some(preview) and preview.clashing().has(piece)

  <g
    class="piece"
    role="presentation"
    class.proposed={@is_proposed}
    class.clashing={@is_clashing}
    on.click={on.click()}
  >
    if piece.module.kind == :recliner { <Clearance piece={piece}/> }
    <PieceDrawing piece={piece} posture={studio.posture}/>
  </g>
}

// The floor that's kept free for a recliner to open.
view Clearance(piece: Piece) {
  <rect
    class="clearance"
    transform={transform_to(piece.left)}
    y={-lean}
    width={width_of(:recliner)}
    height={lean + depth + footrest}
  />
}

view Connectors(pieces: List<Piece>) {
  for at, piece in pieces key at {
    if piece.module.kind.left == :pin {
      if at == 0 { <BareSide edge={piece.left}/> } else { <Joint edge={piece.left}/> }
    }
    if piece.module.kind.right == :hook and at == pieces.size - 1 { <BareSide edge={piece.right}/> }
  }
}

view Joint(edge: Edge) {
  <rect class="joint" transform={transform_to(edge)} x="-5" y="54" width="10" height="5" rx="2.5"/>
}

view BareSide(edge: Edge) {
  <g class="bare" transform={transform_to(edge)}>
    <line y2={depth}/>
    <line class="stripes" y2={depth}/>
  </g>
}

view SeatNumbers(pieces: List<Piece>) {
  for at, piece in pieces.filter(piece => piece.module.kind.is_seating()) key at {
    kind = piece.module.kind
    along = if kind == :corner { 30.0 } else { width_of(kind) / 2.0 }
    spot = on_floor(bent(vec3(along, 66.0, 0.0), kind), piece.left)
    <g class="seat-number" transform="translate({spot.x} {spot.y})">
      <circle r="12"/>
      <text>"{at + 1}"</text>
    </g>
  }
}

// The rulers stand outside `reach`, so that they never cross a recliner's clearance.
view Measurements(floor: Patch, reach: Patch, scale: F64) {
  <g transform="translate({to_cm(floor.x.low)} {to_cm(reach.y.low)}) scale({1.0 / scale})">
    <Ruler cm={floor.x.whole_cm()} scale={scale}/>
  </g>
  <g transform="translate({to_cm(reach.x.low)} {to_cm(floor.y.high)}) rotate(-90) scale({1.0 / scale})">
    <Ruler cm={floor.y.whole_cm()} scale={scale}/>
  </g>
}

// It's drawn in the sheet's units, so that its text is the same size for any sofa.
view Ruler(cm: Int, scale: F64) {
  length = F64(cm) * scale

  <g class="ruler">
    <path d="M0 -20v10m0 -5H{length}m0 -5v10"/>
    <text x={length / 2.0} y="-26">"{cm} cm"</text>
  </g>
}
