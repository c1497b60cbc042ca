// Where a sofa stands in its room. A gap is to its nearest point, with the recliners open.
import ./obstacle { Distance }

pub type Across = left | centered | right
pub type Deep = back | front

pub data Place {
  across: Across = :centered,
  side_gap: Distance = 0,
  deep: Deep = :back,
  deep_gap: Distance = 0,
} where across != :centered or side_gap == 0

pub fn Place.mirrored(self) -> Place {
  claim (result.across == :left) == (@across == :right)
  claim (result.across == :right) == (@across == :left)
  claim result.side_gap == @side_gap and result.deep == @deep and result.deep_gap == @deep_gap

  match @across {
    :left => Place { ..self, across: :right }
    :centered => self
    :right => Place { ..self, across: :left }
  }
}
