// What a sofa meets in its room, and whether it cuts that in two, against the model.
import vectors { Vec2, vec2 }
import ../fit { Barrier, clashes }
import ../helpers { Choices, grown, kinds_of, room_around }
import ../obstacle { Wall }
import ../room { Room }
import ../sofa { Sofa }
import ../way_past { cuts_in_two }
import ./helpers as model { Body, walk }

// The least and the most that some points reach in a direction.
fn reach_of(points: [Vec2<F64>], direction: Vec2<F64>) -> (F64, F64) {
  lengths = points.map(point => point.dot(direction)).sorted()
  (lengths[0], lengths[lengths.size - 1])
}

fn placed_in(room: Room, sofa: Sofa) -> List<Body> {
  bodies = walk(kinds_of(sofa), sofa.pieces[0].left.heading)
  points = bodies.flat_map(body => body.outline(is_open: true))
  (left, right) = reach_of(points, vec2(1.0, 0.0))
  (back, front) = reach_of(points, vec2(0.0, 1.0))
  x = match room.place.across {
    :left => F64(room.place.side_gap) - left
    :centered => (F64(room.size.width) - left - right) / 2.0
    :right => F64(room.size.width - room.place.side_gap) - right
  }

  y = match room.place.deep {
    :back => F64(room.place.deep_gap) - back
    :front => F64(room.size.depth - room.place.deep_gap) - front
  }

  bodies.map(body => Body { ..body, at: body.at + vec2(x, y) })
}

// A wall is a slab that's thicker than any sofa can reach.
fn corners_of(barrier: Barrier, room: Room) -> List<Vec2<F64>> {
  (left, back, width, depth) = match barrier {
    :wall(:left) => (-9000, -9000, 9000, 18_000)
    :wall(:right) => (Int(room.size.width), -9000, 9000, 18_000)
    :wall(:back) => (-9000, -9000, 18_000, 9000)
    :wall(:front) => (-9000, Int(room.size.depth), 18_000, 9000)
    :obstacle(at) => match room.obstacles[at] {
      :door(:left, along, wide) => (0, along, 90, wide)
      :door(:right, along, wide) => (room.size.width - 90, along, 90, wide)
      :door(:back, along, wide) => (along, 0, wide, 90)
      :door(:front, along, wide) => (along, room.size.depth - 90, wide, 90)
      :fixture(_, x, y, wide, deep) => (x, y, wide, deep)
    }
  }

  [(0, 0), (width, 0), (width, depth), (0, depth)].map(
    ((x, y)) => vec2(F64(left + x), F64(back + y))
  )
}

// How far a piece would have to go to be clear of a rectangle. It's negative if they're apart. A
// wedge's hollow side is taken to be filled in.
fn depth_of_overlap(outline: [Vec2<F64>], corners: [Vec2<F64>]) -> F64 {
  var directions: List<Vec2<F64>> = [vec2(1.0, 0.0), vec2(0.0, 1.0)]
  for at, start in outline {
    side = outline[(at + 1) % outline.size] - start
    directions.push(vec2(-side.y, side.x) / side.length())
  }

  directions
      .map(direction => {
        (one, other) = (reach_of(outline, direction), reach_of(corners, direction))
        min(one.1 - other.0, other.1 - one.0)
      })
      .min()
    else panic("a rectangle has sides")
}

test "a room lists just the clashes that the model finds, give or take a wedge's margin" (
  choices: Choices,
  seed: u32,
) {
  sofa = grown(choices)
  room = room_around(sofa, seed, 120)
  found = clashes(room, sofa.pieces)
  barriers = Wall.all.map(wall => Barrier.wall(wall))
    + List.filled_by(room.obstacles.size, at => Barrier.obstacle(at))
  for at, body in placed_in(room, sofa) {
    for barrier in barriers {
      corners = corners_of(barrier, room)
      open = depth_of_overlap(body.outline(is_open: true), corners)
      clash = found.first_where(it => it.at == at and it.barrier == barrier) else {
        expect open < 0.000001
        continue
      }

      if body.kind is :wedge | :outward_wedge and barrier is :obstacle(_) {
        expect open > -13.0 and not clash.is_only_open
      } else {
        expect open > 0.000001
        expect clash.is_only_open == (depth_of_overlap(body.outline(), corners) < 0.000001)
      }
    }
  }
}

test "a sofa cuts its room in two just when the model's gaps say so" (choices: Choices, seed: u16) {
  sofa = grown(choices)

  // Few rooms are cut, so it tries many.
  for number in 0..30 {
    room = room_around(sofa, u32(seed) * 30 + u32(number), 200)
    points = placed_in(room, sofa).flat_map(body => body.outline())
    (left, right) = reach_of(points, vec2(1.0, 0.0))
    (back, front) = reach_of(points, vec2(0.0, 1.0))
    gaps = [left, F64(room.size.width) - right, back, F64(room.size.depth) - front]
    is_cut =
      gaps.map(gap => gap < 59.999999) is [true, true, false, false] | [false, false, true, true]
    expect cuts_in_two(room, sofa.pieces) == (is_cut and clashes(room, sofa.pieces).is_empty())
  }
}
