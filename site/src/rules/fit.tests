import ./helpers { corner_room, sofa_of, the_door, the_l }
import ./obstacle { Obstacle }
import ./room { RoomSize }

test "the L fits with its footrest touching a table, but not 1 cm nearer" {
  expect fits(corner_room([:fixture(:table, 110, 180, 100, 60)]), the_l().pieces)
  expect clashes(corner_room([:fixture(:table, 110, 179, 100, 60)]), the_l().pieces)
    == [Clash { at: 4, barrier: :obstacle(0), is_only_open: true }]
}

test "an arm meets the door, and a recliner leans back into a radiator" {
  expect clashes(corner_room([the_door, :fixture(:radiator, 200, 0, 120, 15)]), the_l().pieces) == [
    Clash { at: 0, barrier: :obstacle(0), is_only_open: false },
    Clash { at: 4, barrier: :obstacle(1), is_only_open: true },
  ]
}

test "a gap that's 1 cm too long puts the sofa into the opposite wall" {
  (place, clash) = each(
    (Place { across: :left, side_gap: 127, deep_gap: 132 }, (5, Wall.right, false)),
    (Place { across: :left, side_gap: 126, deep_gap: 133 }, (0, Wall.front, false)),
    (Place { across: :right, side_gap: 126, deep: :front, deep_gap: 133 }, (4, Wall.back, true)),
  )
  expect clashes(corner_room([]).with_place(place), the_l().pieces)
    == [Clash { at: clash.0, barrier: :wall(clash.1), is_only_open: clash.2 }]
}

test "a pillar may stand in any corner that a diagonal seat leaves free" {
  // The seat takes 121.6 cm each way, and leaves corners whose sides are 53.7 and 67.9 cm.
  pieces = sofa_of([:seat], 1).pieces
  (across, deep, most) = each(
    (Across.left, Deep.back, 33),
    (Across.right, Deep.back, 26),
    (Across.left, Deep.front, 26),
    (Across.right, Deep.front, 33),
  )
  for side in [most, most + 1] {
    (left, back) =
      (if across == :left { 0 } else { 200 - side }, if deep == :back { 0 } else { 200 - side })
    pillar = Obstacle.fixture(:pillar, left, back, side, side)
    room = Room.of(RoomSize { width: 200, depth: 200 }, [pillar], Place { across, deep })
    expect fits(room, pieces) == (side == most)
  }
}
