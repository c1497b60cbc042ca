// Someone walks up to the model's seats.
import vectors { Vec2, vec2 }
import ../catalog { Kind }
import ../helpers { all_chains, kinds_of, sofa_of }
import ../way_in { tight_way_in }
import ./helpers as model { Body, corners_to_sides, local_point, rotated, walk }

// Half the width of someone who edges in sideways. They move 10 cm at a time, so any opening of
// 60 cm lets them through.
const half_a_person = 20.0

fn can_stand(spot: Vec2<F64>, bodies: [Body]) -> Bool {
  bodies.all(
    body => not body.holds(spot) and corners_to_sides([spot], body.outline()) >= half_a_person
  )
}

// No sofa of five seats can wall in 3 m of floor.
fn can_walk_away(start: Vec2<F64>, bodies: [Body]) -> Bool {
  var seen = Set<(Int, Int)>(), ahead: List<(Int, Int)> = [(0, 0)]
  while ahead.pop() is some((x, y)) {
    if seen.has((x, y)) or not can_stand(start + vec2(F64(x), F64(y)) * 10.0, bodies) { continue }
    if max(x.abs(), y.abs()) > 30 { return true }
    seen.add((x, y))
    ahead += [(x, y - 1), (x + 1, y), (x - 1, y), (x, y + 1)]
  }

  false
}

fn Body.spot_in_front(self) -> Vec2<F64> {
  front = local_point(@kind, 0.5, 1.0)
  outward = front - local_point(@kind, 0.5, 0.0)
  @at + rotated(front + outward * (half_a_person + 2.0) / outward.length(), @angle)
}

// This is the harm, so it knows nothing of which pieces face each other.
test "a short sofa with no warning has a seat to stand at, and walls in no such spot" {
  set_time_limit(120s)
  for seats in all_chains(each(1..=5)) {
    // A shut recliner is just a wider seat.
    if seats.has(:recliner) { continue }
    sofa = sofa_of([Kind.left_arm] + seats + [Kind.right_arm]) catch _ { continue }
    if tight_way_in(sofa.pieces) is not none { continue }
    bodies = walk(kinds_of(sofa))

    // A corner has no front of its own.
    spots = bodies
      .filter(body => body.kind.is_seating() and body.kind != :corner)
      .map(body => body.spot_in_front())
      .filter(spot => can_stand(spot, bodies))
    expect not spots.is_empty() and spots.all(spot => can_walk_away(spot, bodies))
  }
}
