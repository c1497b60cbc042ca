import ../rules/helpers { Choices, grown }

test "the line between any two pieces is as long as the rules say that it is" (choices: Choices) {
  patches = grown(choices).pieces.map(piece => piece.footprint)
  for at, second in patches {
    for first in patches[..at] {
      // On the floor, a diagonal is 1.3 parts in a billion too short.
      expect (Segment.between(first, second).length() * 1.000_000_002).floor()
        == F64(first.whole_cm_to(second))
    }
  }
}
