import ./helpers { sofa_of }
import ./obstacle { Area, Wall }

test "part of a centimeter counts against the room" {
  // On the diagonal, a seat of 76 by 96 cm takes 121.6 cm each way.
  pieces = sofa_of([:seat], 1).pieces
  slack = RoomSize { width: 121, depth: 122 }.slack(pieces)
  expect slack.cm_across() == -1 and slack.cm_deep() == 0
}

const size = RoomSize { width: 400, depth: 350 }

test "a door takes 90 cm in front of its own wall" {
  expect Wall.all.map(wall => Obstacle.door(wall, 200, 80).area(size)) == [
    Area { left: 0, right: 90, back: 200, front: 280 },
    Area { left: 310, right: 400, back: 200, front: 280 },
    Area { left: 200, right: 280, back: 0, front: 90 },
    Area { left: 200, right: 280, back: 260, front: 350 },
  ]
}

test "an obstacle may touch a wall or overlap another, but not pass a wall" {
  (touching, past) = each(
    (Obstacle.door(:right, 270, 80), Obstacle.door(:right, 271, 80)),
    (Obstacle.door(:front, 320, 80), Obstacle.door(:front, 320, 81)),
    (Obstacle.fixture(:pillar, 399, 0, 1, 1), Obstacle.fixture(:pillar, 400, 0, 1, 1)),
    (Obstacle.fixture(:pillar, 0, 340, 1, 10), Obstacle.fixture(:pillar, 0, 340, 1, 11)),
  )
  whole_floor = Obstacle.fixture(:table, 0, 0, 400, 350)
  expect Room.of(size, [whole_floor, touching], Place {}) succeeds
  expect Room.of(size, [whole_floor, past], Place {}) fails RoomFlaw.outside(1)
}

test "a room has up to 12 obstacles" {
  door = Obstacle.door(:left, 0, 80)
  expect Room.of(size, List.filled(12, door), Place {}) succeeds
  expect Room.of(size, List.filled(13, door), Place {}) fails RoomFlaw.too_many_obstacles
}
