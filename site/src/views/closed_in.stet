// Warns of a sofa that has to be climbed into, and shows where it's narrowest.
import icons { Icon }
import vectors { Vec2, vec2 }
import ../rules/floor { Patch }
import ../rules/piece { Piece }
import ../rules/way_in { least_way_in, tight_way_in }
import ../scene/upholstery { to_cm }
import ./framing { off_walls }

pub view ClosedInWarning(pieces: List<Piece>) {
  way = tight_way_in(pieces) else return

  <p class="alert warning closed-in" role="alert">
    <Icon name={icons.triangle_alert}/>
    "This sofa has to be climbed into. Its way in is {way.cm} cm, and it takes {least_way_in} cm to walk in."
  </p>
}

// It's drawn on the plan's floor. `scale` keeps the dots and the text the same size for any sofa.
pub view WayInMark(pieces: List<Piece>, scale: F64, walls: Patch?) {
  way = tight_way_in(pieces) else return
  line = Line.between(pieces[way.earlier].footprint, pieces[way.later].footprint)
  (middle, top) = ((line.from.x + line.to.x) / 2.0, min(line.from.y, line.to.y))
  spot = off_walls(vec2(middle, top - 15.0 / scale), vec2(32.0, 15.0) / scale, walls)

  <g class="way-in">
    <path d="M{line.from.x.to_fixed(1)} {line.from.y.to_fixed(1)}L{line.to.x.to_fixed(1)} {line.to.y.to_fixed(1)}"/>
    for at, tip in [line.from, line.to] key at { <circle cx={tip.x} cy={tip.y} r={4.0 / scale}/> }
    <text transform="translate({spot.x} {spot.y}) scale({1.0 / scale})" y="5">"{way.cm} cm"</text>
  </g>
}

data Line { from: Vec2<F64>, to: Vec2<F64> }

fn Line.length(self) -> F64 { (@to - @from).length() }

// The shortest line from one patch to the other. Between parallel sides there are many, and this
// is the middle one.
fn Line.between(first: Patch, second: Patch) -> Line {
  (one, other) = (corners_of(first), corners_of(second))
  lines = one.map(from => Line { from, to: nearest_on(other, from) })
    + other.map(to => Line { from: nearest_on(one, to), to })
  least = lines.map(line => line.length()).min() else panic("a patch has corners")
  shortest = lines.filter(line => line.length() < least + 0.001)
  outer = shortest[0]
  opposite =
    shortest.max_by(line => (line.from - outer.from).length()) else panic("one is the shortest")
  Line { from: (outer.from + opposite.from) / 2.0, to: (outer.to + opposite.to) / 2.0 }
}

// They go clockwise. A patch that has fewer than eight sides repeats some.
fn corners_of(patch: Patch) -> List<Vec2<F64>> {
  Patch { x, y, sum, difference } = patch
  [
    (x.high, x.high - difference.high), (x.high, sum.high - x.high),
    (sum.high - y.high, y.high), (difference.low + y.high, y.high),
    (x.low, x.low - difference.low), (x.low, sum.low - x.low),
    (sum.low - y.low, y.low), (difference.high + y.low, y.low),
  ].map(corner => vec2(to_cm(corner.0), to_cm(corner.1)))
}

fn nearest_on(outline: [Vec2<F64>], point: Vec2<F64>) -> Vec2<F64> {
  var nearest = outline[0]
  for at, start in outline {
    side = outline[(at + 1) % outline.size] - start
    if side.length() == 0.0 { continue }
    spot = start + side * ((point - start).dot(side) / side.dot(side)).clamp(0.0, 1.0)
    if (spot - point).length() < (nearest - point).length() { nearest = spot }
  }

  nearest
}
