// Where two patches are nearest, in centimeters, for drawing. The rules measure only how near.
import vectors { Vec2, vec2 }
import ../rules/floor { Patch, to_cm }

pub data Segment { from: Vec2<F64>, to: Vec2<F64> }

fn Segment.length(self) -> F64 { (@to - @from).length() }

// The shortest line from one patch to the other. Between parallel sides there are many, and this
// is the middle one.
pub fn Segment.between(first: Patch, second: Patch) -> Segment {
  (one, other) = (corners_of(first), corners_of(second))
  lines = one.map(from => Segment { from, to: nearest_on(other, from) })
    + other.map(to => Segment { from: nearest_on(one, to), to })
  least = lines.map(line => line.length()).min() else panic("a patch has corners")
  shortest = lines.filter(line => line.length() < least + 0.001)
  outer = shortest[0]
  opposite =
    shortest.max_by(line => (line.from - outer.from).length()) else panic("one is the shortest")
  Segment { from: (outer.from + opposite.from) / 2.0, to: (outer.to + opposite.to) / 2.0 }
}

// They go clockwise. A patch that has fewer than eight sides repeats some.
fn corners_of(patch: Patch) -> List<Vec2<F64>> {
  Patch { x, y, sum, difference } = patch
  [
    (x.high, x.high - difference.high), (x.high, sum.high - x.high),
    (sum.high - y.high, y.high), (difference.low + y.high, y.high),
    (x.low, x.low - difference.low), (x.low, sum.low - x.low),
    (sum.low - y.low, y.low), (difference.high + y.low, y.low),
  ].map(corner => vec2(to_cm(corner.0), to_cm(corner.1)))
}

fn nearest_on(outline: [Vec2<F64>], point: Vec2<F64>) -> Vec2<F64> {
  var nearest = outline[0]
  for at, start in outline {
    side = outline[(at + 1) % outline.size] - start
    if side.length() == 0.0 { continue }
    spot = start + side * ((point - start).dot(side) / side.dot(side)).clamp(0.0, 1.0)
    if (spot - point).length() < (nearest - point).length() { nearest = spot }
  }

  nearest
}
