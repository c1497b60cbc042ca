// The way in, against the distances between the model's outlines.
import math { tau }
import ../catalog { Kind }
import ../helpers { Choices, all_chains, grown, kinds_of, sofa_of }
import ../sofa { Sofa }
import ../way_in { way_in }
import ./helpers as model { corners_to_sides, walk }

fn degrees_to_face(pair: [Kind]) -> F64 {
  loungers = pair.count(kind => kind == :lounger)
  ends = pair.count(kind => kind is :left_arm | :right_arm | :left_panel | :right_panel)
  if loungers == 2 or ends == 2 { 90.0 } else if loungers == 1 { 135.0 } else { 180.0 }
}

// A wedge's patch stands up to 13 cm proud of its curves. Between other pieces, it has to be exact.
fn expect_true_way_in(sofa: Sofa) {
  bodies = walk(kinds_of(sofa))
  var lows = List<F64>(), highs = List<F64>()
  for later, second in bodies {
    for earlier, first in bodies[..later] {
      degrees = (second.angle - bodies[earlier + 1].angle) * 360.0 / tau
      if degrees < degrees_to_face([first.kind, second.kind]) - 0.001 { continue }
      (one, other) = (first.outline(), second.outline())
      distance = min(corners_to_sides(one, other), corners_to_sides(other, one)) + 0.000001
      wedges = F64([first, second].count(body => body.kind is :wedge | :outward_wedge))
      lows.push((distance - 13.0 * wedges).floor())
      highs.push(distance.floor())
    }
  }

  if way_in(sofa.pieces) is some(way) {
    expect lows.any(low => low <= F64(way.cm)) and highs.all(high => F64(way.cm) <= high)
  } else {
    expect highs.is_empty()
  }
}

test "every sofa of five seats has the model's way in" {
  for seats in all_chains(5) {
    sofa = sofa_of([Kind.left_arm] + seats + [Kind.right_panel]) catch _ { continue }
    expect_true_way_in(sofa)
  }
}

test "a longer sofa has the model's way in" (choices: Choices) {
  expect_true_way_in(grown(choices))
}
