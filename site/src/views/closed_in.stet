// Warns of a sofa that has to be climbed into, and shows where it's narrowest.
import icons { Icon }
import vectors { vec2 }
import ../rules/piece { Piece }
import ../rules/way_in { least_way_in, tight_way_in }
import ./framing { Framing }
import ./segment { Segment }

pub view ClosedInWarning(pieces: List<Piece>) {
  way = tight_way_in(pieces) else return

  <p class="alert warning closed-in" role="alert">
    <Icon name={icons.triangle_alert}/>
    "This sofa has to be climbed into. Its way in is {way.cm} cm, and it takes {least_way_in} cm to walk in."
  </p>
}

// It's drawn on the plan's floor. The dots and the text are the same size for any sofa.
pub view WayInMark(pieces: List<Piece>, framing: Framing) {
  scale = framing.scale
  way = tight_way_in(pieces) else return
  line = Segment.between(pieces[way.earlier].footprint, pieces[way.later].footprint)
  (middle, top) = ((line.from.x + line.to.x) / 2.0, min(line.from.y, line.to.y))
  spot = framing.off_walls(vec2(middle, top - 15.0 / scale), vec2(32.0, 15.0) / scale)

  <g class="way-in">
    <path d="M{line.from.x.to_fixed(1)} {line.from.y.to_fixed(1)}L{line.to.x.to_fixed(1)} {line.to.y.to_fixed(1)}"/>
    for at, tip in [line.from, line.to] key at { <circle cx={tip.x} cy={tip.y} r={4.0 / scale}/> }
    <text transform="translate({spot.x} {spot.y}) scale({1.0 / scale})" y="5">"{way.cm} cm"</text>
  </g>
}
