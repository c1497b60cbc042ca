// Where the pieces stand, and whether they overlap, against the model.
import vectors { vec2 }
import ../catalog { Kind }
import ../floor { units_per_cm }
import ../helpers { Choices, all_chains, grown, kinds_of, sofa_of }
import ../sofa { Flaw }
import ./helpers as model { Body, local_point, recliner_front, rotated, walk }

const samples = [0.002, 0.1, 0.25, 0.4, 0.5, 0.6, 0.75, 0.9, 0.998]

// `margin` is how many centimeters to add to the round front of an outward wedge.
fn pokes_into(body: Body, other: Body, margin: F64) -> Bool {
  stretch = if body.kind == :outward_wedge { 1.0 + margin / 96.0 } else { 1.0 }
  for across in samples {
    for forward in samples {
      var point = local_point(body.kind, across, forward * stretch)
      if body.kind == :recliner { point.y = min(point.y, recliner_front(point.x) - 0.2) }
      if other.holds(body.at + rotated(point, body.angle)) { return true }
    }
  }

  false
}

fn has_overlap(kinds: [Kind], margin: F64 = 0.0) -> Bool {
  bodies = walk(kinds)
  for at, body in bodies {
    for other in bodies[..at] {
      if pokes_into(body, other, margin) or pokes_into(other, body, margin) { return true }
    }
  }

  false
}

fn is_refused(kinds: [Kind]) -> Bool {
  _ = sofa_of(kinds) catch Flaw.overlap(_, _) { return true }
  false
}

// A patch has straight sides, so it stands up to 12 cm proud of an outward wedge's round front.
test "a chain of five is refused when the model finds an overlap, give or take that margin" {
  for kinds in all_chains(5) {
    if is_refused(kinds) {
      expect has_overlap(kinds, margin: 12.0)
    } else {
      expect not has_overlap(kinds)
    }
  }
}

test "a sofa's pieces are where the model puts them, and don't overlap there" (choices: Choices) {
  kinds = kinds_of(grown(choices))
  pieces = sofa_of(kinds).pieces
  expect not has_overlap(kinds)
  for at, body in walk(kinds) {
    back = pieces[at].left.back
    expect (vec2(F64(back.x), F64(back.y)) / F64(units_per_cm) - body.at).length() < 0.05
  }
}
