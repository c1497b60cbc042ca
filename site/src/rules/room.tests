import ./helpers { sofa_of }

test "part of a centimeter counts against the room" {
  // On the diagonal, a seat of 76 by 96 cm takes 121.6 cm each way.
  pieces = sofa_of([:seat], 1).pieces
  expect Room { width: 121, depth: 122 }.spare(pieces) == (-1, 0)
}
