// A slow model of the floor that shares no geometry with the rules. It walks the chain with sines
// and cosines, and takes its measurements from the maker's drawings.
import math { tau }
import vectors { Vec2, vec2 }
import ./catalog { Kind }
import ./floor { units_per_cm }
import ./helpers { Choices, all_chains, grown, kinds_of, room_around, sofa_of }
import ./fit { Barrier, clashes }
import ./obstacle { Obstacle, Wall }
import ./room { Room }
import ./sofa { Flaw, Sofa }
import ./way_in { tight_way_in, way_in }
import ./way_past { cuts_in_two }

data Place { kind: Kind, at: Vec2<F64>, angle: F64 }

fn rotated(point: Vec2<F64>, angle: F64) -> Vec2<F64> {
  point.rotate(vec2(angle.cos(), angle.sin()))
}

// A point of a reclined piece, where `across` and `forward` each run from 0 to 1.
fn local_point(kind: Kind, across: F64, forward: F64) -> Vec2<F64> {
  match kind {
    :seat => vec2(76.0 * across, 96.0 * forward)
    :corner => vec2(96.0 * across, 96.0 * forward)
    :recliner => vec2(80.0 * across, 180.0 * forward - 24.0)
    :lounger => vec2(88.0 * across, 164.0 * forward)
    :left_arm | :right_arm => vec2(22.0 * across, 96.0 * forward)
    :left_panel | :right_panel => vec2(6.0 * across, 96.0 * forward)
    :wedge => vec2(0.0, 150.0) + rotated(vec2(0.0, 96.0 * forward - 150.0), across * tau / 8.0)
    :outward_wedge =>
      vec2(0.0, -44.0) + rotated(vec2(0.0, 96.0 * forward + 44.0), -across * tau / 8.0)
  }
}

// How far forward a recliner keeps other pieces away. Its front corners are cut off by 6 cm.
fn recliner_front(x: F64) -> F64 { 150.0 + min(6.0, min(x, 80.0 - x)) }

fn Place.holds(self, point: Vec2<F64>) -> Bool {
  local = rotated(point - @at, -@angle)
  if @kind is :wedge | :outward_wedge {
    (up, inner) = if @kind == :wedge { (150.0 - local.y, 54.0) } else { (local.y + 44.0, 44.0) }
    return 0.0 < local.x < up and inner < local.x.hypot(up) < inner + 96.0
  }

  if @kind == :recliner and local.y >= recliner_front(local.x) { return false }
  (low, high) = (local_point(@kind, 0.0, 0.0), local_point(@kind, 1.0, 1.0))
  low.x < local.x < high.x and low.y < local.y < high.y
}

fn walk(kinds: [Kind], heading: Int = 0) -> List<Place> {
  var places = List<Place>(), at = vec2(0.0, 0.0), angle = F64(heading) * tau / 8.0
  for kind in kinds {
    places.push(Place { kind, at, angle })
    (step, turn) = match kind {
      :corner => (vec2(96.0, 96.0), tau / 4.0)
      :wedge => (local_point(kind, 1.0, 0.0), tau / 8.0)
      :outward_wedge => (local_point(kind, 1.0, 0.0), -tau / 8.0)
      else => (vec2(local_point(kind, 1.0, 0.0).x, 0.0), 0.0)
    }

    at = at + rotated(step, angle)
    angle += turn
  }

  places
}

const samples = [0.002, 0.1, 0.25, 0.4, 0.5, 0.6, 0.75, 0.9, 0.998]

// `margin` is how many centimeters to add to the round front of an outward wedge.
fn pokes_into(place: Place, other: Place, margin: F64) -> Bool {
  stretch = if place.kind == :outward_wedge { 1.0 + margin / 96.0 } else { 1.0 }
  for across in samples {
    for forward in samples {
      var point = local_point(place.kind, across, forward * stretch)
      if place.kind == :recliner { point.y = min(point.y, recliner_front(point.x) - 0.2) }
      if other.holds(place.at + rotated(point, place.angle)) { return true }
    }
  }

  false
}

fn has_overlap(kinds: [Kind], margin: F64 = 0.0) -> Bool {
  places = walk(kinds)
  for at, place in places {
    for other in places[..at] {
      if pokes_into(place, other, margin) or pokes_into(other, place, margin) { return true }
    }
  }

  false
}

fn is_refused(kinds: [Kind]) -> Bool {
  _ = sofa_of(kinds) catch Flaw.overlap(_, _) { return true }
  false
}

// A patch has straight sides, so it stands up to 12 cm proud of an outward wedge's round front.
test "a chain of five is refused when the model finds an overlap, give or take that margin" {
  for kinds in all_chains(5) {
    if is_refused(kinds) {
      expect has_overlap(kinds, margin: 12.0)
    } else {
      expect not has_overlap(kinds)
    }
  }
}

test "a sofa's pieces are where the model puts them, and don't overlap there" (choices: Choices) {
  kinds = kinds_of(grown(choices))
  pieces = sofa_of(kinds).pieces
  expect not has_overlap(kinds)
  for at, place in walk(kinds) {
    back = pieces[at].left.back
    expect (vec2(F64(back.x), F64(back.y)) / F64(units_per_cm) - place.at).length() < 0.05
  }
}

// The border of a piece, with each arc as 16 straight lines.
fn Place.outline(self, is_open: Bool = false) -> List<Vec2<F64>> {
  steps = if @kind is :wedge | :outward_wedge { 16 } else { 1 }
  (back, front) = if @kind == :recliner and not is_open {
    (24.0 / 180.0, 120.0 / 180.0)
  } else {
    (0.0, 1.0)
  }

  fractions = List.filled_by(steps + 1, step => F64(step) / F64(steps))
  points = fractions.map(across => local_point(@kind, across, back))
    + fractions.reversed().map(across => local_point(@kind, across, front))
  points.map(point => @at + rotated(point, @angle))
}

fn corners_to_sides(corners: [Vec2<F64>], outline: [Vec2<F64>]) -> F64 {
  var distances = List<F64>()
  for at, start in outline {
    side = outline[(at + 1) % outline.size] - start
    for corner in corners {
      along = ((corner - start).dot(side) / side.dot(side)).clamp(0.0, 1.0)
      distances.push((start + side * along - corner).length())
    }
  }

  distances.min() else panic("a piece has corners")
}

fn degrees_to_face(pair: [Kind]) -> F64 {
  loungers = pair.count(kind => kind == :lounger)
  ends = pair.count(kind => kind is :left_arm | :right_arm | :left_panel | :right_panel)
  if loungers == 2 or ends == 2 { 90.0 } else if loungers == 1 { 135.0 } else { 180.0 }
}

// A wedge's patch stands up to 13 cm proud of its curves. Between other pieces, it has to be exact.
fn expect_true_way_in(sofa: Sofa) {
  places = walk(kinds_of(sofa))
  var lows = List<F64>(), highs = List<F64>()
  for later, second in places {
    for earlier, first in places[..later] {
      degrees = (second.angle - places[earlier + 1].angle) * 360.0 / tau
      if degrees < degrees_to_face([first.kind, second.kind]) - 0.001 { continue }
      (one, other) = (first.outline(), second.outline())
      distance = min(corners_to_sides(one, other), corners_to_sides(other, one)) + 0.000001
      wedges = F64([first, second].count(place => place.kind is :wedge | :outward_wedge))
      lows.push((distance - 13.0 * wedges).floor())
      highs.push(distance.floor())
    }
  }

  if way_in(sofa.pieces) is some(gap) {
    expect lows.any(low => low <= F64(gap.cm)) and highs.all(high => F64(gap.cm) <= high)
  } else {
    expect highs.is_empty()
  }
}

test "every sofa of five seats has the model's way in" {
  for seats in all_chains(5) {
    sofa = sofa_of([Kind.left_arm] + seats + [Kind.right_panel]) catch _ { continue }
    expect_true_way_in(sofa)
  }
}

test "a longer sofa has the model's way in" (choices: Choices) {
  expect_true_way_in(grown(choices))
}

// Half the width of someone who edges in sideways. They move 10 cm at a time, so any gap of 60 cm
// lets them through.
const half_a_person = 20.0

fn can_stand(spot: Vec2<F64>, places: [Place]) -> Bool {
  places.all(
    place => not place.holds(spot) and corners_to_sides([spot], place.outline()) >= half_a_person
  )
}

// No sofa of five seats can wall in 3 m of floor.
fn can_walk_away(start: Vec2<F64>, places: [Place]) -> Bool {
  var seen = Set<(Int, Int)>(), ahead: List<(Int, Int)> = [(0, 0)]
  while ahead.pop() is some((x, y)) {
    if seen.has((x, y)) or not can_stand(start + vec2(F64(x), F64(y)) * 10.0, places) { continue }
    if max(x.abs(), y.abs()) > 30 { return true }
    seen.add((x, y))
    ahead += [(x, y - 1), (x + 1, y), (x - 1, y), (x, y + 1)]
  }

  false
}

fn Place.spot_in_front(self) -> Vec2<F64> {
  front = local_point(@kind, 0.5, 1.0)
  outward = front - local_point(@kind, 0.5, 0.0)
  @at + rotated(front + outward * (half_a_person + 2.0) / outward.length(), @angle)
}

// This is the harm, so it knows nothing of which pieces face each other.
test "a short sofa with no warning has a seat to stand at, and walls in no such spot" {
  set_time_limit(120s)
  for seats in all_chains(each(1..=5)) {
    // A shut recliner is just a wider seat.
    if seats.has(:recliner) { continue }
    sofa = sofa_of([Kind.left_arm] + seats + [Kind.right_arm]) catch _ { continue }
    if tight_way_in(sofa.pieces) is not none { continue }
    places = walk(kinds_of(sofa))

    // A corner has no front of its own.
    spots = places
      .filter(place => place.kind.is_seating() and place.kind != :corner)
      .map(place => place.spot_in_front())
      .filter(spot => can_stand(spot, places))
    expect not spots.is_empty() and spots.all(spot => can_walk_away(spot, places))
  }
}

// The least and the most that some points reach in a direction.
fn reach_of(points: [Vec2<F64>], direction: Vec2<F64>) -> (F64, F64) {
  lengths = points.map(point => point.dot(direction)).sorted()
  (lengths[0], lengths[lengths.size - 1])
}

fn placed_in(room: Room, sofa: Sofa) -> List<Place> {
  places = walk(kinds_of(sofa), sofa.pieces[0].left.heading)
  points = places.flat_map(place => place.outline(is_open: true))
  (left, right) = reach_of(points, vec2(1.0, 0.0))
  (back, front) = reach_of(points, vec2(0.0, 1.0))
  x = match room.place.across {
    :left => F64(room.place.side_gap) - left
    :centered => (F64(room.size.width) - left - right) / 2.0
    :right => F64(room.size.width - room.place.side_gap) - right
  }

  y = match room.place.deep {
    :back => F64(room.place.deep_gap) - back
    :front => F64(room.size.depth - room.place.deep_gap) - front
  }

  places.map(place => Place { ..place, at: place.at + vec2(x, y) })
}

// A wall is a slab that's thicker than any sofa can reach.
fn corners_of(barrier: Barrier, room: Room) -> List<Vec2<F64>> {
  (left, back, width, depth) = match barrier {
    :wall(:left) => (-9000, -9000, 9000, 18_000)
    :wall(:right) => (Int(room.size.width), -9000, 9000, 18_000)
    :wall(:back) => (-9000, -9000, 18_000, 9000)
    :wall(:front) => (-9000, Int(room.size.depth), 18_000, 9000)
    :obstacle(at) => match room.obstacles[at] {
      :door(:left, along, wide) => (0, along, 90, wide)
      :door(:right, along, wide) => (room.size.width - 90, along, 90, wide)
      :door(:back, along, wide) => (along, 0, wide, 90)
      :door(:front, along, wide) => (along, room.size.depth - 90, wide, 90)
      :fixture(_, x, y, wide, deep) => (x, y, wide, deep)
    }
  }

  [(0, 0), (width, 0), (width, depth), (0, depth)].map(
    ((x, y)) => vec2(F64(left + x), F64(back + y))
  )
}

// How far a piece would have to go to be clear of a rectangle. It's negative if they're apart. A
// wedge's hollow side is taken to be filled in.
fn depth_of_overlap(outline: [Vec2<F64>], corners: [Vec2<F64>]) -> F64 {
  var directions: List<Vec2<F64>> = [vec2(1.0, 0.0), vec2(0.0, 1.0)]
  for at, start in outline {
    side = outline[(at + 1) % outline.size] - start
    directions.push(vec2(-side.y, side.x) / side.length())
  }

  directions
      .map(direction => {
        (one, other) = (reach_of(outline, direction), reach_of(corners, direction))
        min(one.1 - other.0, other.1 - one.0)
      })
      .min()
    else panic("a rectangle has sides")
}

test "a room lists just the clashes that the model finds, give or take a wedge's margin" (
  choices: Choices,
  seed: u32,
) {
  sofa = grown(choices)
  room = room_around(sofa, seed, 120)
  found = clashes(room, sofa.pieces)
  barriers = Wall.all.map(wall => Barrier.wall(wall))
    + List.filled_by(room.obstacles.size, at => Barrier.obstacle(at))
  for at, place in placed_in(room, sofa) {
    for barrier in barriers {
      corners = corners_of(barrier, room)
      open = depth_of_overlap(place.outline(is_open: true), corners)
      clash = found.first_where(it => it.at == at and it.barrier == barrier) else {
        expect open < 0.000001
        continue
      }

      if place.kind is :wedge | :outward_wedge and barrier is :obstacle(_) {
        expect open > -13.0 and not clash.is_only_open
      } else {
        expect open > 0.000001
        expect clash.is_only_open == (depth_of_overlap(place.outline(), corners) < 0.000001)
      }
    }
  }
}

test "a sofa cuts its room in two just when the model's gaps say so" (choices: Choices, seed: u16) {
  sofa = grown(choices)

  // Few rooms are cut, so it tries many.
  for number in 0..30 {
    room = room_around(sofa, u32(seed) * 30 + u32(number), 200)
    points = placed_in(room, sofa).flat_map(place => place.outline())
    (left, right) = reach_of(points, vec2(1.0, 0.0))
    (back, front) = reach_of(points, vec2(0.0, 1.0))
    gaps = [left, F64(room.size.width) - right, back, F64(room.size.depth) - front]
    is_cut =
      gaps.map(gap => gap < 59.999999) is [true, true, false, false] | [false, false, true, true]
    expect cuts_in_two(room, sofa.pieces) == (is_cut and clashes(room, sofa.pieces).is_empty())
  }
}
