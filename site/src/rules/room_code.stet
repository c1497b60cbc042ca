// A room as part of a design's code.
//
// In "400-350-left-0-back-0-door-left-200-80-table-110-180-100-60", the words are the width and the
// depth, each of the sofa's two walls with its gap, and then the obstacles in order.
import ./obstacle { Breadth, Distance, Fixture, Obstacle, Wall }
import ./place { Across, Deep, Place }
import ./room { Room, RoomSize, WallLength }

pub fn write(room: Room) -> Text {
  Place { across, side_gap, deep, deep_gap } = room.place
  var text = "{room.size.width}-{room.size.depth}-{across.name}-{side_gap}-{deep.name}-{deep_gap}"
  for obstacle in room.obstacles {
    text.add(match obstacle {
      :door(wall, along, width) => "-door-{wall.name}-{along}-{width}"
      :fixture(kind, left, back, width, depth) => "-{kind.name}-{left}-{back}-{width}-{depth}"
    })
  }

  text
}

// It's none if the text is damaged, or breaks one of a room's rules.
pub fn parse(text: Str) -> Room? {
  words = text.split('-').list()
  if words.size < 6 { return none }
  size = RoomSize { width: try wall_length(words[0]), depth: try wall_length(words[1]) }
  Room.of(size, try parse_obstacles(words[6..]), try parse_place(words[2..6])) catch _ {
    return none
  }
}

fn parse_place(words: [Str]) -> Place? {
  (across, side_gap) = (try Across.from_name(words[0]), try distance(words[1]))
  if across == :centered and side_gap != 0 { return none }
  Place { across, side_gap, deep: try Deep.from_name(words[2]), deep_gap: try distance(words[3]) }
}

fn parse_obstacles(words: [Str]) -> List<Obstacle>? {
  var obstacles = List<Obstacle>(), at = 0
  while at < words.size {
    match words[at..] {
      ["door", wall, along, width, ..] => {
        obstacles.push(:door(try Wall.from_name(wall), try distance(along), try breadth(width)))
        at += 4
      }
      [name, left, back, width, depth, ..] => {
        kind = try Fixture.from_name(name)
        obstacles.push(
          :fixture(
            kind,
            try distance(left),
            try distance(back),
            try breadth(width),
            try breadth(depth),
          )
        )
        at += 5
      }
      else => return none
    }
  }

  obstacles
}

fn wall_length(word: Str) -> WallLength? { WallLength.of(try word.to_int()) }

fn distance(word: Str) -> Distance? { Distance.of(try word.to_int()) }

fn breadth(word: Str) -> Breadth? { Breadth.of(try word.to_int()) }
