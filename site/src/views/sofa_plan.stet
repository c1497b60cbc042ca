// The sofa from above, with its seats' numbers, its joints and its measurements.
import vectors { Vec2, vec2, vec3 }
import ../rules/fit { Clash }
import ../rules/floor { Edge, to_cm }
import ../rules/piece { Piece, depth, extent, footrest, lean }
import ../rules/sofa { seat_number }
import ../scene/upholstery { bent, on_floor, width_of }
import ../studio
import ../studio/previewing
import ./chain { open_menu_for }
import ./closed_in { WayInMark }
import ./dragging { Grip }
import ./drawing { PieceDrawing, transform_to }
import ./framing { Framing }

// A drawing for the order has only the pieces and their numbers, with the recliners open, whatever
// the rest of the page is showing.
pub type Purpose = editing | order

pub view SofaPlan(
  pieces: List<Piece>,
  framing: Framing,
  purpose: Purpose,
  clashes: List<Clash> = [],
) {
  <g class="floor" style.transform="translate({framing.x}px, {framing.y}px) scale({framing.scale})">
    for at, piece in pieces key at {
      is_clashing = clashes.any(clash => clash.at == at)
      match purpose {
        :editing => <PickablePiece piece={piece} is_clashing={is_clashing}/>
        :order => <g class.clashing={is_clashing}>
          <PieceDrawing piece={piece} posture={:reclined}/>
        </g>
      }
    }
    if purpose == :editing { <Connectors pieces={pieces}/> }
    <SeatNumbers pieces={pieces} framing={framing}/>
    if purpose == :editing and studio.halves is none {
      <Measurements pieces={pieces} framing={framing}/>
      if previewing.preview?.flaw is none { <WayInMark pieces={pieces} framing={framing}/> }
    }
  </g>
}

// A click is only a shortcut to the piece's menu in the chain, which a keyboard can reach.
view PickablePiece(piece: Piece, is_clashing: Bool) {
  live is_proposed = previewing.preview is not none and not studio.sofa.pieces.has(piece)
  live is_overlapping = previewing.preview is some(preview) and preview.overlapping().has(piece)

  <g
    class="piece"
    role="presentation"
    class.proposed={@is_proposed}
    class.overlapping={@is_overlapping}
    class.clashing={is_clashing}
    on.click={open_menu_for(studio.sofa.pieces.find(piece) else return)}
  >
    <Grip>
      if piece.module.kind == :recliner { <Clearance piece={piece}/> }
      <PieceDrawing piece={piece} posture={studio.posture}/>
    </Grip>
  </g>
}

// The floor that's kept free for a recliner to open.
view Clearance(piece: Piece) {
  <rect
    class="clearance"
    transform={transform_to(piece.left)}
    y={-lean}
    width={width_of(:recliner)}
    height={lean + depth + footrest}
  />
}

view Connectors(pieces: List<Piece>) {
  for at, piece in pieces key at {
    if piece.module.kind.left == :pin {
      if at == 0 { <BareSide edge={piece.left}/> } else { <Joint edge={piece.left}/> }
    }
    if piece.module.kind.right == :hook and at == pieces.size - 1 { <BareSide edge={piece.right}/> }
  }
}

view Joint(edge: Edge) {
  <rect class="joint" transform={transform_to(edge)} x="-5" y="54" width="10" height="5" rx="2.5"/>
}

view BareSide(edge: Edge) {
  <g class="bare" transform={transform_to(edge)}>
    <line y2={depth}/>
    <line class="stripes" y2={depth}/>
  </g>
}

view SeatNumbers(pieces: List<Piece>, framing: Framing) {
  live seats = seats_of(pieces)

  half = 12.0 * framing.number_zoom + 3.0 / framing.scale

  for seat in @seats {
    spot = framing.off_walls(seat.middle, vec2(half, half))
    <g class="seat-number" transform="translate({spot.x} {spot.y}) scale({framing.number_zoom})">
      <circle r="12"/>
      <text>"{seat.number}"</text>
    </g>
  }
}

data Seat { key number: Int, middle: Vec2<F64> }

fn seats_of(pieces: [Piece]) -> List<Seat> {
  var seats = List<Seat>()
  for at, piece in pieces {
    kind = piece.module.kind
    if not kind.is_seating() { continue }
    along = if kind == :corner { 30.0 } else { width_of(kind) / 2.0 }
    middle = on_floor(bent(vec3(along, 66.0, 0.0), kind), piece.left).xy()
    seats.push(Seat { number: seat_number(pieces, at), middle })
  }

  seats
}

// The rulers stand far enough out that they never cross a recliner's clearance or a wall.
view Measurements(pieces: List<Piece>, framing: Framing) {
  // These are live, so that a drag doesn't work them out again.
  live floor = extent(pieces, studio.posture)
  live reach = extent(pieces, :reclined)

  (outer, scale) = (framing.out_to_walls(@reach), framing.scale)

  <g transform="translate({to_cm(@floor.x.low)} {to_cm(outer.y.low)}) scale({1.0 / scale})">
    <Ruler cm={@floor.x.whole_cm()} scale={scale}/>
  </g>
  <g transform="translate({to_cm(outer.x.low)} {to_cm(@floor.y.high)}) rotate(-90) scale({1.0 / scale})">
    <Ruler cm={@floor.y.whole_cm()} scale={scale}/>
  </g>
}

// It's drawn in the sheet's units, so that its text is the same size for any sofa.
view Ruler(cm: Int, scale: F64) {
  length = F64(cm) * scale

  <g class="ruler">
    <path d="M0 -20v10m0 -5H{length}m0 -5v10"/>
    <text x={length / 2.0} y="-26">"{cm} cm"</text>
  </g>
}
