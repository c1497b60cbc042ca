// The room that a sofa is meant for, with its obstacles and the sofa's place.
import json { Json }
import ./floor { Patch, units_per_cm }
import ./obstacle { Area, Obstacle }
import ./piece { Piece, extent }
import ./place { Place }

pub const shortest_wall = 100
pub const longest_wall = 3000

pub type WallLength = Int where shortest_wall <= it <= longest_wall

pub data RoomSize is Json { width: WallLength = 520, depth: WallLength = 400 }

pub const max_obstacles = 12

pub type Room {
  pub readonly size: RoomSize,
  pub readonly obstacles: List<Obstacle>,
  pub readonly place: Place,
}
  claim @obstacles.size <= 12
  claim every obstacle in @obstacles { is_inside(obstacle, @size) }

spec fn is_inside(obstacle: Obstacle, size: RoomSize) -> Bool {
  match obstacle {
    :door(:left | :right, along, width) => along + width <= size.depth
    :door(:back | :front, along, width) => along + width <= size.width
    :fixture(_, left, back, width, depth) =>
      left + width <= size.width and back + depth <= size.depth
  }
}

// Why there's no such room. The number is an obstacle's position in its list.
pub type RoomFlaw = too_many_obstacles | outside(Int)

pub fn RoomFlaw.reason(self, size: RoomSize, obstacles: [Obstacle]) -> Text {
  :outside(at) = self else return "A room can have up to {max_obstacles} obstacles."
  area = obstacles[at].area(size)
  needed = if area.right > size.width { "{area.right} cm wide" } else { "{area.front} cm deep" }
  "That would put {obstacles[at].name(at)} outside the walls, since it would need a room at least {needed}."
}

pub fn Room.of(size: RoomSize, take obstacles: List<Obstacle>, place: Place) -> Room
    fails RoomFlaw {
  claim succeeds
    == (obstacles.size <= 12 and every obstacle in obstacles { is_inside(obstacle, size) })
  claim if succeeds {
    result.size == size and result.obstacles == obstacles and result.place == place
  }

  if obstacles.size > max_obstacles { fail RoomFlaw.too_many_obstacles }
  for at, obstacle in obstacles {
    area = obstacle.area(size)
    if area.right > size.width or area.front > size.depth { fail RoomFlaw.outside(at) }
  }

  Room { size, obstacles, place }
}

// It has the sofa in the middle of its back wall.
pub fn Room.empty(size: RoomSize) -> Room { Room { size, obstacles: [], place: Place {} } }

pub fn Room.with_place(self, place: Place) -> Room { Room { ..self, place } }

// The room for a mirrored sofa. No obstacle moves.
pub fn Room.after_mirror(self) -> Room {
  claim result.size == @size
    and result.obstacles == @obstacles
    and result.place == @place.mirrored()

  @with_place(@place.mirrored())
}

pub fn RoomSize.area(self) -> Area { Area { left: 0, right: @width, back: 0, front: @depth } }

// How much longer a room is than its sofa, each way, in the floor's units. It's negative if the
// sofa is the longer.
pub data Slack { across: Int, deep: Int }

// These round down, so that the page never promises more than there is.
pub fn Slack.cm_across(self) -> Int { @across.floor_div(units_per_cm) }

pub fn Slack.cm_deep(self) -> Int { @deep.floor_div(units_per_cm) }

pub fn RoomSize.slack_around(self, floor: Patch) -> Slack {
  Slack {
    across: @width * units_per_cm - (floor.x.high - floor.x.low),
    deep: @depth * units_per_cm - (floor.y.high - floor.y.low),
  }
}

// It's measured with every recliner open.
pub fn RoomSize.slack(self, pieces: [Piece]) -> Slack { @slack_around(extent(pieces, :reclined)) }
