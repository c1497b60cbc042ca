// The sofa from above, with its joints and its measurements.
import browser
import vectors { vec2, vec3 }
import ../rules/fit { Clash, clashes, floor_around, shift_into }
import ../rules/floor { Edge, Patch, to_cm }
import ../rules/piece { Piece, depth, extent, footrest, lean }
import ../rules/sofa { seat_number }
import ../scene/upholstery { bent, on_floor, width_of }
import ../studio
import ../studio/furnishing
import ../studio/previewing
import ./chain { open_menu_for }
import ./closed_in { WayInMark }
import ./dragging { Grip }
import ./drawing { PieceDrawing, transform_to }
import ./framing { Framing, off_walls, sheet_height, sheet_width }
import ./length_field { enter_typing_at_a_press }
import ./room_plan { RoomDrawing, frame_room }
import ../rules/room { Room }

pub view Plan() {
  live pieces = previewing.preview?.pieces else studio.shown
  live is_in_room = studio.topic == :room

  <section
    class="plan"
    class.apart={studio.halves is not none}
    class.in-room={@is_in_room}
    aria-label="From above"
    on.mount={enter_typing_at_a_press(element)}
  >
    <h2>"From above"</h2>
    if @is_in_room {
      <RoomSheet pieces={@pieces}/>
    } else {
      <svg viewBox="0 0 {sheet_width} {sheet_height}" role="img" aria-label="The sofa from above">
        <Floor pieces={@pieces} framing={Framing.around(extent(@pieces, :reclined))}/>
      </svg>
    }
    <Caption/>
  </section>
}

view RoomSheet(pieces: List<Piece>) {
  live room = dragging.shown_room

  // It goes by the design's place, so that the room holds still during a drag.
  live framing = frame_room(furnishing.room, pieces)

  // While a refused change is shown, only the two pieces that would overlap are red.
  live found = if previewing.preview is none { clashes(@room, pieces) } else { List<Clash>() }

  <svg
    viewBox="0 0 {sheet_width} {sheet_height}"
    role="img"
    aria-label="The sofa in its room, from above"
    on.mount={dragging.cancel()}
    on.pointermove={dragging.follow(event, @framing.pixels_per_cm(event.width, event.height))}
    on.pointerup={dragging.drop(event)}
    on.pointercancel={dragging.cancel()}
  >
    <RoomDrawing room={@room} pieces={pieces} clashes={@found} framing={@framing}>
      <Floor
        pieces={pieces}
        framing={@framing.shifted(shift_into(@room, pieces))}
        walls={floor_around(@room, pieces)}
        found={@found}
      />
    </RoomDrawing>
  </svg>
}

// The room as the order draws it, with the recliners open.
pub view RoomSketch(room: Room, pieces: List<Piece>) {
  (framing, found) = (frame_room(room, pieces), clashes(room, pieces))
  placed = framing.shifted(shift_into(room, pieces))

  <svg
    class="room-sketch"
    viewBox="0 0 {sheet_width} {sheet_height}"
    role="img"
    aria-label="The sofa in its room, from above"
  >
    <RoomDrawing room={room} pieces={pieces} clashes={found} framing={framing}>
      <g transform="translate({placed.x} {placed.y}) scale({placed.scale})">
        for at, piece in pieces key at {
          <g class.clashing={found.any(clash => clash.at == at)}>
            <PieceDrawing piece={piece} posture={:reclined}/>
          </g>
        }
        <SeatNumbers pieces={pieces} scale={placed.scale} walls={floor_around(room, pieces)}/>
      </g>
    </RoomDrawing>
  </svg>
}

view Floor(pieces: List<Piece>, framing: Framing, walls: Patch? = none, found: List<Clash> = []) {
  live reach = extent(pieces, :reclined)

  <g class="floor" style.transform="translate({framing.x}px, {framing.y}px) scale({framing.scale})">
    for at, piece in pieces key at {
      <PlacedPiece
        piece={piece}
        is_clashing={found.any(clash => clash.at == at)}
        on.click={open_menu_for(studio.sofa.pieces.find(piece) else return)}
      />
    }
    <Connectors pieces={pieces}/>
    <SeatNumbers pieces={pieces} scale={framing.scale} walls={walls}/>
    if studio.halves is none {
      <Measurements
        floor={extent(pieces, studio.posture)}
        reach={@reach.joined(walls else @reach)}
        scale={framing.scale}
      />
      if previewing.preview?.flaw is none {
        <WayInMark pieces={pieces} scale={framing.scale} walls={walls}/>
      }
    }
  </g>
}

view Caption() {
  if previewing.preview?.refusal() is some(reason) {
    <p class="caption danger">{reason}</p>
  } else if previewing.preview is not none {
    <p class="caption muted">"This is a preview."</p>
  } else if not studio.sofa.is_finished() {
    <p class="caption warning">"A striped side is unfinished, and needs an arm or a panel."</p>
  } else if studio.topic == :room {
    <p class="caption muted">"Drag the sofa, or pick a piece to change it."</p>
  } else if studio.halves is none {
    <p class="caption muted">"Pick a piece to change, cover or remove it."</p>
  }
}

// A click is only a shortcut to the piece's menu in the chain, which a keyboard can reach.
view PlacedPiece(piece: Piece, is_clashing: Bool, on.click) {
  live is_proposed = previewing.preview is not none and not studio.sofa.pieces.has(piece)
  live is_overlapping = previewing.preview is some(preview) and preview.overlapping().has(piece)

  <g
    class="piece"
    role="presentation"
    class.proposed={@is_proposed}
    class.overlapping={@is_overlapping}
    class.clashing={is_clashing}
    on.click={on.click()}
  >
    <Grip>
      if piece.module.kind == :recliner { <Clearance piece={piece}/> }
      <PieceDrawing piece={piece} posture={studio.posture}/>
    </Grip>
  </g>
}

// The floor that's kept free for a recliner to open.
view Clearance(piece: Piece) {
  <rect
    class="clearance"
    transform={transform_to(piece.left)}
    y={-lean}
    width={width_of(:recliner)}
    height={lean + depth + footrest}
  />
}

view Connectors(pieces: List<Piece>) {
  for at, piece in pieces key at {
    if piece.module.kind.left == :pin {
      if at == 0 { <BareSide edge={piece.left}/> } else { <Joint edge={piece.left}/> }
    }
    if piece.module.kind.right == :hook and at == pieces.size - 1 { <BareSide edge={piece.right}/> }
  }
}

view Joint(edge: Edge) {
  <rect class="joint" transform={transform_to(edge)} x="-5" y="54" width="10" height="5" rx="2.5"/>
}

view BareSide(edge: Edge) {
  <g class="bare" transform={transform_to(edge)}>
    <line y2={depth}/>
    <line class="stripes" y2={depth}/>
  </g>
}

view SeatNumbers(pieces: List<Piece>, scale: F64, walls: Patch?) {
  // A large room makes the sofa small, so there the numbers grow, as far as a seat has space.
  zoom = if walls is none { 1.0 } else { (0.85 / scale).clamp(1.0, 2.5) }
  half = 12.0 * zoom + 3.0 / scale

  for at, piece in pieces if piece.module.kind.is_seating() key at {
    kind = piece.module.kind
    along = if kind == :corner { 30.0 } else { width_of(kind) / 2.0 }
    middle = on_floor(bent(vec3(along, 66.0, 0.0), kind), piece.left).xy()
    spot = off_walls(middle, vec2(half, half), walls)
    <g class="seat-number" transform="translate({spot.x} {spot.y}) scale({zoom})">
      <circle r="12"/>
      <text>"{seat_number(pieces, at)}"</text>
    </g>
  }
}

// The rulers stand outside `reach`, so that they never cross a recliner's clearance or a wall.
view Measurements(floor: Patch, reach: Patch, scale: F64) {
  <g transform="translate({to_cm(floor.x.low)} {to_cm(reach.y.low)}) scale({1.0 / scale})">
    <Ruler cm={floor.x.whole_cm()} scale={scale}/>
  </g>
  <g transform="translate({to_cm(reach.x.low)} {to_cm(floor.y.high)}) rotate(-90) scale({1.0 / scale})">
    <Ruler cm={floor.y.whole_cm()} scale={scale}/>
  </g>
}

// It's drawn in the sheet's units, so that its text is the same size for any sofa.
view Ruler(cm: Int, scale: F64) {
  length = F64(cm) * scale

  <g class="ruler">
    <path d="M0 -20v10m0 -5H{length}m0 -5v10"/>
    <text x={length / 2.0} y="-26">"{cm} cm"</text>
  </g>
}
