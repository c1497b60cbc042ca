// Where a drag leaves a sofa.
import ./fit { extent_in }
import ./floor { units_per_cm }
import ./obstacle { Distance }
import ./piece { Piece }
import ./place { Place }
import ./room { Room }

// The place that's this many centimeters on from the room's, measured from the nearer walls.
pub fn dragged(room: Room, pieces: [Piece], right: Int, forward: Int) -> Place {
  floor = extent_in(room, pieces, :reclined)
  slack = room.size.slack_around(floor)
  (is_left, side_gap) = nearer_wall(floor.x.low + right * units_per_cm, slack.across)
  (is_back, deep_gap) = nearer_wall(floor.y.low + forward * units_per_cm, slack.deep)
  Place {
    across: if is_left { :left } else { :right },
    side_gap,
    deep: if is_back { :back } else { :front },
    deep_gap,
  }
}

// Whether the first of two opposite walls is as near as the second, and the gap from the nearer. A
// sofa that's dragged into a wall stops there. Rounding down can't make the other wall the nearer.
fn nearer_wall(from_first: Int, slack: Int) -> (Bool, Distance) {
  from_second = slack - from_first
  is_first = from_first.abs() <= from_second.abs()
  (is_first, max(0, min(from_first, from_second)) / units_per_cm)
}
