import ./fit { fits }
import ./helpers { Choices, corner_room, grown, room_around, the_l }

test "a drag chooses the nearer walls, and the left and the back on a tie" {
  // There's 126 cm of slack across, and 132 from front to back.
  (room, pieces) = (corner_room([]), the_l().pieces)
  expect dragged(room, pieces, 63, 66) == Place { across: :left, side_gap: 63, deep_gap: 66 }
  expect dragged(room, pieces, 64, 67)
    == Place { across: :right, side_gap: 62, deep: :front, deep_gap: 65 }
  expect dragged(room, pieces, -5, 9000) == Place { across: :left, deep: :front }
}

test "a sofa that's too wide sticks out on the side that it's dragged toward" {
  room = corner_room([], width: 200)
  expect dragged(room, the_l().pieces, -50, 0) == Place { across: :right }
  expect dragged(room, the_l().pieces, -30, 0) == Place { across: :left }
  expect dragged(room, the_l().pieces, 9000, 0) == Place { across: :left }
}

test "a drag never takes a sofa through a wall, if there's space for it" (
  choices: Choices,
  seed: u32,
  right: i16,
  forward: i16,
) {
  sofa = grown(choices)
  furnished = room_around(sofa, seed, 120)
  place = dragged(furnished, sofa.pieces, right, forward)
  slack = furnished.size.slack(sofa.pieces)
  expect fits(Room.empty(furnished.size).with_place(place), sofa.pieces)
    == (slack.cm_across() >= 0 and slack.cm_deep() >= 0)
}
