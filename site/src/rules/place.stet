// Where a sofa stands in its room. A gap is to its nearest point, with the recliners open.
import ./obstacle { Distance }

pub table Across | label: Str {
  left           | "Left wall"
  centered       | "Centered"
  right          | "Right wall"
}

pub table Deep | label: Str {
  back         | "Back wall"
  front        | "Front wall"
}

pub data Place {
  across: Across = :centered,
  side_gap: Distance = 0,
  deep: Deep = :back,
  deep_gap: Distance = 0,
} where across != :centered or side_gap == 0

// The gap stays as it was, unless there's no longer a wall for it to be from.
pub fn Place.with_across(self, across: Across) -> Place {
  Place { ..self, across, side_gap: if across == :centered { 0 } else { @side_gap } }
}

pub fn Place.mirrored(self) -> Place {
  claim (result.across == :left) == (@across == :right)
  claim (result.across == :right) == (@across == :left)
  claim result.side_gap == @side_gap and result.deep == @deep and result.deep_gap == @deep_gap

  match @across {
    :left => Place { ..self, across: :right }
    :centered => self
    :right => Place { ..self, across: :left }
  }
}
