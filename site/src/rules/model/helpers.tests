// A slow model of the floor that shares no geometry with the rules. It walks the chain with sines
// and cosines, and takes its measurements from the maker's drawings.
import math { tau }
import vectors { Vec2, vec2 }
import ../catalog { Kind }

// A piece's real shape, with its back left corner `at` this many centimeters.
pub data Body { kind: Kind, at: Vec2<F64>, angle: F64 }

pub fn rotated(point: Vec2<F64>, angle: F64) -> Vec2<F64> {
  point.rotate(vec2(angle.cos(), angle.sin()))
}

// A point of a reclined piece, where `across` and `forward` each run from 0 to 1.
pub fn local_point(kind: Kind, across: F64, forward: F64) -> Vec2<F64> {
  match kind {
    :seat => vec2(76.0 * across, 96.0 * forward)
    :corner => vec2(96.0 * across, 96.0 * forward)
    :recliner => vec2(80.0 * across, 180.0 * forward - 24.0)
    :lounger => vec2(88.0 * across, 164.0 * forward)
    :left_arm | :right_arm => vec2(22.0 * across, 96.0 * forward)
    :left_panel | :right_panel => vec2(6.0 * across, 96.0 * forward)
    :wedge => vec2(0.0, 150.0) + rotated(vec2(0.0, 96.0 * forward - 150.0), across * tau / 8.0)
    :outward_wedge =>
      vec2(0.0, -44.0) + rotated(vec2(0.0, 96.0 * forward + 44.0), -across * tau / 8.0)
  }
}

// How far forward a recliner keeps other pieces away. Its front corners are cut off by 6 cm.
pub fn recliner_front(x: F64) -> F64 { 150.0 + min(6.0, min(x, 80.0 - x)) }

pub fn Body.holds(self, point: Vec2<F64>) -> Bool {
  local = rotated(point - @at, -@angle)
  if @kind is :wedge | :outward_wedge {
    (up, inner) = if @kind == :wedge { (150.0 - local.y, 54.0) } else { (local.y + 44.0, 44.0) }
    return 0.0 < local.x < up and inner < local.x.hypot(up) < inner + 96.0
  }

  if @kind == :recliner and local.y >= recliner_front(local.x) { return false }
  (low, high) = (local_point(@kind, 0.0, 0.0), local_point(@kind, 1.0, 1.0))
  low.x < local.x < high.x and low.y < local.y < high.y
}

pub fn walk(kinds: [Kind], heading: Int = 0) -> List<Body> {
  var bodies = List<Body>(), at = vec2(0.0, 0.0), angle = F64(heading) * tau / 8.0
  for kind in kinds {
    bodies.push(Body { kind, at, angle })
    (step, turn) = match kind {
      :corner => (vec2(96.0, 96.0), tau / 4.0)
      :wedge => (local_point(kind, 1.0, 0.0), tau / 8.0)
      :outward_wedge => (local_point(kind, 1.0, 0.0), -tau / 8.0)
      else => (vec2(local_point(kind, 1.0, 0.0).x, 0.0), 0.0)
    }

    at = at + rotated(step, angle)
    angle += turn
  }

  bodies
}

// The border of a piece, with each arc as 16 straight lines.
pub fn Body.outline(self, is_open: Bool = false) -> List<Vec2<F64>> {
  steps = if @kind is :wedge | :outward_wedge { 16 } else { 1 }
  (back, front) = if @kind == :recliner and not is_open {
    (24.0 / 180.0, 120.0 / 180.0)
  } else {
    (0.0, 1.0)
  }

  fractions = List.filled_by(steps + 1, step => F64(step) / F64(steps))
  points = fractions.map(across => local_point(@kind, across, back))
    + fractions.reversed().map(across => local_point(@kind, across, front))
  points.map(point => @at + rotated(point, @angle))
}

pub fn corners_to_sides(corners: [Vec2<F64>], outline: [Vec2<F64>]) -> F64 {
  var distances = List<F64>()
  for at, start in outline {
    side = outline[(at + 1) % outline.size] - start
    for corner in corners {
      along = ((corner - start).dot(side) / side.dot(side)).clamp(0.0, 1.0)
      distances.push((start + side * along - corner).length())
    }
  }

  distances.min() else panic("a piece has corners")
}
