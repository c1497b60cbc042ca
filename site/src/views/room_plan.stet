// A room from above, with its sofa, its obstacles and its measurements.
import vectors { vec2 }
import ../rules/fit { Barrier, Clash, clashes, extent_in, shift_into }
import ../rules/floor { to_cm }
import ../rules/obstacle { Obstacle, Wall, letter }
import ../rules/piece { Piece }
import ../rules/room { Room, RoomSize }
import ../studio/furnishing
import ../studio/previewing
import ./dragging
import ./framing { Framing, sheet_height, sheet_width }
import ./sofa_plan { Purpose, SofaPlan }

// The room as Room shows it, where the sofa can be dragged.
pub view RoomSheet(pieces: List<Piece>) {
  // It goes by the design's place, so that the room holds still during a drag.
  live framing = frame_room(furnishing.room, pieces)

  // While a refused edit is shown, only the two pieces that would overlap are red.
  <RoomPlan
    room={dragging.shown_room}
    pieces={pieces}
    framing={@framing}
    purpose={:editing}
    marks_clashes={previewing.preview is none}
    on.mount={dragging.cancel()}
    on.pointermove={dragging.follow(event, @framing.pixels_per_cm(event.width, event.height))}
    on.pointerup={dragging.drop(event)}
    on.pointercancel={dragging.cancel()}
  />
}

// The room as the order draws it.
pub view RoomSketch(room: Room, pieces: List<Piece>) {
  <RoomPlan
    class="room-sketch"
    room={room}
    pieces={pieces}
    framing={frame_room(room, pieces)}
    purpose={:order}
  />
}

fn frame_room(room: Room, pieces: [Piece]) -> Framing {
  Framing.around_room(room.size.area().patch(), extent_in(room, pieces, :reclined))
}

// The sofa is drawn beneath the walls and the obstacles, so that it can't hide one.
view RoomPlan(
  room: Room,
  pieces: List<Piece>,
  framing: Framing,
  purpose: Purpose,
  marks_clashes: Bool = true,
  ...svg,
) {
  live found = if marks_clashes { clashes(room, pieces) } else { List<Clash>() }
  live met = @found.map(clash => clash.barrier)

  <svg
    viewBox="0 0 {sheet_width} {sheet_height}"
    role="img"
    aria-label="The sofa in its room, from above"
    ...
  >
    <g transform={framing.transform()}>
      <rect class="walls" width={room.size.width} height={room.size.depth}/>
      <Dimensions room={room} pieces={pieces} scale={framing.scale}/>
    </g>
    <SofaPlan
      pieces={pieces}
      framing={framing.shifted(shift_into(room, pieces))}
      purpose={purpose}
      clashes={@found}
    />
    <Barriers size={room.size} obstacles={room.obstacles} met={@met} framing={framing}/>
  </svg>
}

view Barriers(size: RoomSize, obstacles: List<Obstacle>, met: List<Barrier>, framing: Framing) {
  <g class="barriers" transform={framing.transform()}>
    for at, obstacle in obstacles key at {
      <ObstacleMark
        at={at}
        obstacle={obstacle}
        size={size}
        framing={framing}
        is_met={met.has(:obstacle(at))}
      />
    }
    for wall in Wall.all {
      <path
        class="wall"
        class.met={met.has(:wall(wall))}
        data-wall={wall.name}
        d={line_of(wall, size)}
      />
    }
  </g>
}

fn line_of(wall: Wall, size: RoomSize) -> Text {
  match wall {
    :left => "M0 0v{size.depth}"
    :right => "M{size.width} 0v{size.depth}"
    :back => "M0 0h{size.width}"
    :front => "M0 {size.depth}h{size.width}"
  }
}

view ObstacleMark(at: Int, obstacle: Obstacle, size: RoomSize, framing: Framing, is_met: Bool) {
  (area, scale) = (obstacle.area(size), framing.scale)
  middle = vec2(F64(area.left + area.right), F64(area.back + area.front)) / 2.0

  // The letter would hide a small obstacle, so it stands beside one, toward the middle of the room.
  is_small = F64(max(area.right - area.left, area.front - area.back)) * scale < 16.0
  aside = if not is_small {
    0.0
  } else if area.left + area.right < size.width {
    15.0
  } else {
    -15.0
  }

  spot = framing.off_walls(middle + vec2(aside / scale, 0.0), vec2(13.0, 13.0) / scale)

  <g class="obstacle" class.door={obstacle is :door(_, _, _)} class.met={is_met}>
    <rect
      x={area.left}
      y={area.back}
      width={area.right - area.left}
      height={area.front - area.back}
    />
    <text transform="translate({spot.x} {spot.y}) scale({1.0 / scale})">"{letter(at)}"</text>
  </g>
}

// They stand below the room and to its right, beyond any part of the sofa that sticks out. A guide
// runs from the sofa's nearest point to the end of each gap.
view Dimensions(room: Room, pieces: List<Piece>, scale: F64) {
  (size, place, sofa) = (room.size, room.place, extent_in(room, pieces, :reclined))
  whole = size.area().patch().joined(sofa)
  (right, bottom) = (to_cm(whole.x.high), to_cm(whole.y.high))
  x = to_cm(if place.across == :right { sofa.x.high } else { sofa.x.low })
  y = to_cm(if place.deep == :front { sofa.y.high } else { sofa.y.low })

  <path class="guide" d="M{x} {to_cm(sofa.y.low)}V{bottom}M{to_cm(sofa.x.low)} {y}H{right}"/>
  <g transform="translate(0 {bottom}) scale({1.0 / scale})">
    <WallRuler
      cm={size.width}
      sofa_at={x}
      is_from_far_end={place.across == :right}
      gap={side_gap_text(room, pieces)}
      scale={scale}
    />
  </g>
  <g transform="translate({right} {size.depth}) rotate(-90) scale({1.0 / scale})">
    <WallRuler
      cm={size.depth}
      sofa_at={F64(size.depth) - y}
      is_from_far_end={place.deep == :back}
      gap="{place.deep_gap} cm gap"
      scale={scale}
    />
  </g>
}

fn side_gap_text(room: Room, pieces: [Piece]) -> Text {
  if room.place.across != :centered { return "{room.place.side_gap} cm gap" }
  slack = room.size.slack(pieces).cm_across()
  if slack < 0 { "Centered" } else { "{slack / 2} cm gap" }
}

// A wall's length, and the gap from one of its ends to the sofa. It's drawn in the sheet's units.
view WallRuler(cm: Int, sofa_at: F64, is_from_far_end: Bool, gap: Text, scale: F64) {
  length = F64(cm) * scale
  (start, end) = (if is_from_far_end { length } else { 0.0 }, sofa_at * scale)

  // A short gap's label keeps away from the corner, where it could meet the other gap's.
  inset = max((end - start).abs() / 2.0, 32.0)

  <g class="wall-gap">
    <path d="M{start} 5v8m0 -4H{end}m0 -4v8"/>
    <text x={if is_from_far_end { start - inset } else { inset }} y="22">
      {gap}
    </text>
  </g>
  <g class="wall-length">
    <path d="M0 37v10m0 -5H{length}m0 -5v10"/>
    <text x={length / 2.0} y="42">"{cm} cm"</text>
  </g>
}
