// A slow model of the floor that shares no geometry with the rules. It walks the chain with sines
// and cosines, and takes its measurements from the maker's drawings.
import math { tau }
import vectors { Vec2, vec2 }
import ./catalog { Kind, seating }
import ./floor { units_per_cm }
import ./helpers { Choices, grown, kinds_of, sofa_of }
import ./sofa { Flaw }

data Place { kind: Kind, at: Vec2<F64>, angle: F64 }

fn rotated(point: Vec2<F64>, angle: F64) -> Vec2<F64> {
  point.rotate(vec2(angle.cos(), angle.sin()))
}

// A point of a reclined piece, where `across` and `forward` each run from 0 to 1.
fn local_point(kind: Kind, across: F64, forward: F64) -> Vec2<F64> {
  match kind {
    :seat => vec2(76.0 * across, 96.0 * forward)
    :corner => vec2(96.0 * across, 96.0 * forward)
    :recliner => vec2(80.0 * across, 180.0 * forward - 24.0)
    :lounger => vec2(88.0 * across, 164.0 * forward)
    :left_arm | :right_arm => vec2(22.0 * across, 96.0 * forward)
    :left_panel | :right_panel => vec2(6.0 * across, 96.0 * forward)
    :wedge => vec2(0.0, 150.0) + rotated(vec2(0.0, 96.0 * forward - 150.0), across * tau / 8.0)
    :outward_wedge =>
      vec2(0.0, -44.0) + rotated(vec2(0.0, 96.0 * forward + 44.0), -across * tau / 8.0)
  }
}

fn Place.holds(self, point: Vec2<F64>) -> Bool {
  local = rotated(point - @at, -@angle)
  if @kind is :wedge | :outward_wedge {
    (up, inner) = if @kind == :wedge { (150.0 - local.y, 54.0) } else { (local.y + 44.0, 44.0) }
    return 0.0 < local.x < up and inner < local.x.hypot(up) < inner + 96.0
  }

  (low, high) = (local_point(@kind, 0.0, 0.0), local_point(@kind, 1.0, 1.0))
  low.x < local.x < high.x and low.y < local.y < high.y
}

fn walk(kinds: [Kind]) -> List<Place> {
  var places = List<Place>(), at = vec2(0.0, 0.0), angle = 0.0
  for kind in kinds {
    places.push(Place { kind, at, angle })
    (step, turn) = match kind {
      :corner => (vec2(96.0, 96.0), tau / 4.0)
      :wedge => (local_point(kind, 1.0, 0.0), tau / 8.0)
      :outward_wedge => (local_point(kind, 1.0, 0.0), -tau / 8.0)
      else => (vec2(local_point(kind, 1.0, 0.0).x, 0.0), 0.0)
    }

    at = at + rotated(step, angle)
    angle += turn
  }

  places
}

const samples = [0.002, 0.1, 0.25, 0.4, 0.5, 0.6, 0.75, 0.9, 0.998]

// `margin` is how many centimeters to add to the round front of an outward wedge.
fn pokes_into(place: Place, other: Place, margin: F64) -> Bool {
  stretch = if place.kind == :outward_wedge { 1.0 + margin / 96.0 } else { 1.0 }
  for across in samples {
    for forward in samples {
      point = local_point(place.kind, across, forward * stretch)
      if other.holds(place.at + rotated(point, place.angle)) { return true }
    }
  }

  false
}

fn has_overlap(kinds: [Kind], margin: F64 = 0.0) -> Bool {
  places = walk(kinds)
  for at, place in places {
    for other in places[..at] {
      if pokes_into(place, other, margin) or pokes_into(other, place, margin) { return true }
    }
  }

  false
}

fn is_refused(kinds: [Kind]) -> Bool {
  _ = sofa_of(kinds) catch Flaw.overlap(_, _) { return true }
  false
}

// A patch has straight sides, so it stands up to 12 cm proud of an outward wedge's round front.
test "a chain of five is refused when the model finds an overlap, give or take that margin" {
  for number in 0..seating.size.pow(5) {
    kinds = List.filled_by(5, digit => seating[number / seating.size.pow(digit) % seating.size])
    if is_refused(kinds) {
      expect has_overlap(kinds, margin: 12.0)
    } else {
      expect not has_overlap(kinds)
    }
  }
}

test "a sofa's pieces are where the model puts them, and don't overlap there" (choices: Choices) {
  kinds = kinds_of(grown(choices))
  pieces = sofa_of(kinds).pieces
  expect not has_overlap(kinds)
  for at, place in walk(kinds) {
    back = pieces[at].left.back
    expect (vec2(F64(back.x), F64(back.y)) / F64(units_per_cm) - place.at).length() < 0.05
  }
}
