import random
import ./catalog { Fabric, Kind, Module, seating }
import ./edits { Edit, Ending, propose }
import ./floor { Edge, Heading }
import ./obstacle { Obstacle, Wall }
import ./place { Across, Deep, Place }
import ./piece { extent }
import ./room { Room, RoomSize, WallLength }
import ./sofa { End, Sofa, lay_out }

pub fn sofa_of(kinds: [Kind], heading: Heading = 0) -> Sofa {
  Sofa.of(lay_out(Edge.at_origin(heading), kinds.map(kind => Module { kind, fabric: :oat })))
}

pub fn kinds_of(sofa: Sofa) -> List<Kind> { sofa.modules().map(module => module.kind) }

pub fn fabrics_of(sofa: Sofa) -> List<Fabric> { sofa.modules().map(module => module.fabric) }

// A row of seats between two arms, with a fabric for each piece.
pub fn row_in(fabrics: [Fabric]) -> Sofa {
  kinds = [Kind.left_arm] + List.filled(fabrics.size - 2, Kind.seat) + [Kind.right_arm]
  modules = List.filled_by(kinds.size, at => Module { kind: kinds[at], fabric: fabrics[at] })
  Sofa.of(lay_out(Edge.at_origin(0), modules))
}

// Every way to put this many seats in a row, whether or not they'd overlap.
pub fn all_chains(seats: Int) -> List<List<Kind>> {
  List.filled_by(seating.size.pow(seats), number => {
    List.filled_by(seats, digit => seating[number / seating.size.pow(digit) % seating.size])
  })
}

// Generated choices from which `grown` builds a sofa, as someone at the page would.
pub data Choices {
  heading: Heading,
  additions: List<(End, u8)>,
  left: Ending,
  right: Ending,
  accents: List<(u8, Fabric)>,
}

pub fn grown(choices: Choices) -> Sofa {
  var changes: List<Edit> = [:finish(:left, choices.left), :finish(:right, choices.right)]
  for (end, number) in choices.additions { changes.push(:add(end, seating[number % seating.size])) }
  var sofa = sofa_of([:seat], choices.heading)
  for change in changes {
    sofa = Sofa.of(propose(sofa, change)) catch _ { continue }
  }

  for (number, fabric) in choices.accents {
    sofa = Sofa.of(propose(sofa, :cover(number % sofa.pieces.size, fabric)))
  }

  sofa
}

// It's 274 by 218 cm with its recliner open.
pub fn the_l() -> Sofa {
  sofa_of([:left_arm, :seat, :corner, :seat, :recliner, :right_arm], 6)
}

pub const the_door = Obstacle.door(:left, 200, 80)

// The sofa's place is the back left corner.
pub fn corner_room(obstacles: [Obstacle], width: WallLength = 400) -> Room {
  Room.of(RoomSize { width, depth: 350 }, obstacles.list(), Place { across: :left })
}

// A room with up to `slack` centimeters left each way, so that whether the sofa fits is close.
pub fn room_around(sofa: Sofa, seed: u32, slack: Int) -> Room {
  var chance = random.new(seed)
  floor = extent(sofa.pieces, :reclined)
  size = RoomSize {
    width: max(100, floor.x.whole_cm() - 2 + chance.below(slack)),
    depth: max(100, floor.y.whole_cm() - 2 + chance.below(slack)),
  }

  var obstacles = List<Obstacle>()
  for _ in 0..chance.below(5) {
    (width, depth) = (1 + chance.below(slack / 2), 1 + chance.below(slack / 2))
    (left, back) = (chance.below(size.width - width + 1), chance.below(size.depth - depth + 1))
    wall = Wall.all[chance.below(4)]
    obstacles.push(match chance.below(10) {
      0 => :door(wall, if wall is :left | :right { back } else { left }, min(width, depth))
      1 | 2 => :fixture(:cabinet, 0, back, width, depth)
      3 | 4 => :fixture(:cabinet, size.width - width, back, width, depth)
      5 | 6 => :fixture(:radiator, left, 0, width, depth)
      7 | 8 => :fixture(:radiator, left, size.depth - depth, width, depth)
      else => :fixture(:pillar, left, back, width, depth)
    })
  }

  across = Across.all[chance.below(3)]
  Room.of(size, obstacles, Place {
    across,
    side_gap: if across == :centered { 0 } else { chance.below(slack) },
    deep: Deep.all[chance.below(2)],
    deep_gap: chance.below(slack),
  })
}
