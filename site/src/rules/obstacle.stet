// What stands in a room, or has to be kept clear. Lengths are whole centimeters, from the left wall
// and from the back wall.
import ./floor { Patch, Span, units_per_cm }
import ./room { RoomSize, longest_wall }

// The back wall is at the top of the plan.
pub table Wall | label: Str {
  left         | "Left wall"
  right        | "Right wall"
  back         | "Back wall"
  front        | "Front wall"
}

pub type Distance = Int where 0 <= it <= longest_wall
pub type Breadth = Int where 1 <= it <= longest_wall

// How much floor a door takes in front of it.
pub const door_depth = 90

// A new fixture has this size, which even the smallest room has space for.
pub table Fixture | label: Str  | width: Breadth | depth: Breadth {
  fireplace       | "Fireplace" | 100            | 40
  radiator        | "Radiator"  | 100            | 15
  table           | "Table"     | 100            | 60
  cabinet         | "Cabinet"   | 80             | 45
  pillar          | "Pillar"    | 30             | 30
}

pub type Obstacle =
  | door(wall: Wall, along: Distance, width: Breadth)
  | fixture(kind: Fixture, left: Distance, back: Distance, width: Breadth, depth: Breadth)

// Where each side of a rectangle is.
pub data Area { left: Int, right: Int, back: Int, front: Int }

pub spec fn Area.covers(self, x: Int, y: Int) -> Bool {
  @left * units_per_cm <= x <= @right * units_per_cm
    and @back * units_per_cm <= y <= @front * units_per_cm
}

pub fn Area.patch(self) -> Patch {
  Area { left, right, back, front } = self
  Patch {
    x: in_units(left, right),
    y: in_units(back, front),
    sum: in_units(left + back, right + front),
    difference: in_units(left - front, right - back),
  }
}

fn in_units(low: Int, high: Int) -> Span {
  Span { low: low * units_per_cm, high: high * units_per_cm }
}

// The floor that it takes in a room of this size.
pub fn Obstacle.area(self, size: RoomSize) -> Area {
  match self {
    :door(:left, along, width) => Area {
      left: 0,
      right: door_depth,
      back: along,
      front: along + width,
    }
    :door(:right, along, width) => Area {
      left: size.width - door_depth,
      right: size.width,
      back: along,
      front: along + width,
    }
    :door(:back, along, width) => Area {
      left: along,
      right: along + width,
      back: 0,
      front: door_depth,
    }
    :door(:front, along, width) => Area {
      left: along,
      right: along + width,
      back: size.depth - door_depth,
      front: size.depth,
    }
    :fixture(_, left, back, width, depth) => Area {
      left,
      right: left + width,
      back,
      front: back + depth,
    }
  }
}

pub fn Obstacle.label(self) -> Str {
  match self {
    :door(_, _, _) => "Door"
    :fixture(kind, _, _, _, _) => kind.label
  }
}

// `at` is a position in the room's list.
pub fn letter(at: Int) -> Char { Char(u8('A' + at)) }

// As in "door A".
pub fn Obstacle.name(self, at: Int) -> Text { "{@label().lower_ascii()} {letter(at)}" }
