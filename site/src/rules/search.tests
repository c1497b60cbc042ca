import random
import ./catalog { seating }
import ./fit { fits }
import ./floor { Heading }
import ./helpers { Choices, corner_room, grown, room_around, sofa_of, the_door, the_l }
import ./obstacle { Obstacle }
import ./room { RoomSize }
import ./sofa { Sofa }

fn from_left(side_gap: Int, deep_gap: Int) -> Place { Place { across: :left, side_gap, deep_gap } }

test "the L moves past the door, and out from the radiator" {
  expect find_place(corner_room([the_door]), the_l().pieces) == from_left(90, 0)
  expect find_place(corner_room([the_door, :fixture(:radiator, 200, 0, 120, 15)]), the_l().pieces)
    == from_left(90, 15)
}

test "the last centimeter decides whether there's a place, before or after a mirror" {
  (width, place, mirrored_place) = each<(Int, Place?, Place?)>(
    (364, some(from_left(90, 0)), some(Place { across: :right })),
    (363, none, some(Place { across: :right })),
    (273, none, none),
  )
  room = corner_room([the_door], width)
  expect find_place(room, the_l().pieces) == place
  expect find_place(room.after_mirror(), the_l().mirrored().pieces) == mirrored_place
}

fn place_for_loveseat(width: Int, obstacles: [Obstacle], place: Place = Place {}) -> Place? {
  find_place(
    Room.of(RoomSize { width, depth: 300 }, obstacles.list(), place),
    sofa_of([:left_arm, :seat, :seat, :right_arm]).pieces,
  )
}

test "a centered loveseat steps out from a fireplace, or to the left of a deep one" {
  expect place_for_loveseat(500, [:fixture(:fireplace, 200, 0, 100, 40)]) == from_left(152, 40)
  expect place_for_loveseat(500, [:fixture(:fireplace, 200, 0, 100, 250)]) == from_left(4, 0)
}

test "a tie goes to the smaller back or front gap, and then to the smaller side gap" {
  front_right = Place { across: :right, deep: :front }
  expect place_for_loveseat(500, [:fixture(:pillar, 470, 270, 30, 30)], front_right)
    == Place { ..front_right, side_gap: 30 }
  expect place_for_loveseat(500, [:fixture(:table, 200, 0, 100, 300)], Place {
    ..front_right,
    side_gap: 152,
  }) == Place { ..front_right, side_gap: 4 }
}

test "a move is measured from just where a centered sofa stands" {
  // From 152.5, it's 2.5 cm to the right, and as far to go 1.5 to the left and 2 forward.
  pillars: List<Obstacle> = [:fixture(:pillar, 0, 0, 155, 2), :fixture(:pillar, 347, 96, 9, 9)]
  expect place_for_loveseat(501, pillars) == from_left(155, 0)
}

// Twice how far a place shifts the sofa. A centered one is halfway between where it would be
// against each side wall.
fn twice_the_shift(place: Place, room: Room, pieces: [Piece]) -> (Int, Int) {
  sides: List<Across> = if place.across == :centered {
    [:left, :right]
  } else {
    [place.across, place.across]
  }

  shifts = sides.map(side => shift_into(room.with_place(place.with_across(side)), pieces))
  (shifts.sum(shift => shift.x), shifts.sum(shift => shift.y))
}

// Tries every choice of walls, and every pair of gaps in the order that wins a tie.
fn by_trying_each(room: Room, pieces: [Piece]) -> Place? {
  slack = room.size.slack(pieces)
  start = twice_the_shift(room.place, room, pieces)
  var choices: List<(Across, Deep)> = [
    (if room.place.across == :centered { :left } else { room.place.across }, room.place.deep),
  ]
  for across in [Across.left, :right, :centered] { choices += [(across, :back), (across, :front)] }
  for (across, deep) in choices {
    var best: Place? = none, shortest = Int.max_value()
    for deep_gap in 0..=slack.cm_deep() + 1 {
      for side_gap in 0..=if across == :centered { 0 } else { slack.cm_across() + 1 } {
        place = Place { across, side_gap, deep, deep_gap }
        end = twice_the_shift(place, room, pieces)
        squared = (end.0 - start.0).pow(2) + (end.1 - start.1).pow(2)
        if squared < shortest and fits(room.with_place(place), pieces) {
          (best, shortest) = (place, squared)
        }
      }
    }

    if best is not none { return best }
  }

  none
}

test "the search finds what trying every pair of gaps finds" (
  first: u8,
  second: u8,
  heading: Heading,
  seed: u32,
) {
  set_time_limit(120s)
  sofa = sofa_of(
    [:left_arm, seating[first % seating.size], seating[second % seating.size]],
    heading,
  ) catch _ {
    return
  }

  room = room_around(sofa, seed, 60)
  expect find_place(room, sofa.pieces) == by_trying_each(room, sofa.pieces)
}

fn some_place(edit chance: random.Rng) -> Place {
  place = Place { across: :left, side_gap: chance.below(4), deep_gap: chance.below(4) }
  Place { ..place.with_across(Across.all[chance.below(3)]), deep: Deep.all[chance.below(2)] }
}

// The sofa fits at some place, with cabinets from the corners as near to it as they can come. So
// less than a centimeter decides which walls it can be measured from. It stands somewhere else.
fn snug_room(sofa: Sofa, seed: u32) -> Room {
  var chance = random.new(seed)
  floor = extent(sofa.pieces, :reclined)
  size = RoomSize {
    width: max(100, floor.x.whole_cm() + 3 + chance.below(3)),
    depth: max(100, floor.y.whole_cm() + 3 + chance.below(3)),
  }

  place = some_place(edit chance)
  var cabinets = List<Obstacle>()
  for number in 0..8 {
    width = 1 + chance.below(size.width / 2)
    left = if number % 2 == 0 { 0 } else { size.width - width }
    sizes = List.filled_by(size.depth / 2, at => {
      Obstacle.fixture(
        :cabinet,
        left,
        if number < 4 { 0 } else { size.depth - at - 1 },
        width,
        at + 1,
      )
    })

    count = sizes.partition_point(cabinet => fits_beside(cabinet, size, place, sofa))
    if count > 0 { cabinets.push(sizes[count - 1]) }
  }

  Room.of(size, cabinets, some_place(edit chance))
}

fn fits_beside(obstacle: Obstacle, size: RoomSize, place: Place, sofa: Sofa) -> Bool {
  fits(Room.of(size, [obstacle], place) catch _ { panic("it's inside the walls") }, sofa.pieces)
}

test "a sofa that has a place is given one, however snug its room is" (
  choices: Choices,
  seed: u32,
) {
  sofa = grown(choices)
  room = snug_room(sofa, seed)
  expect find_place(room, sofa.pieces) is some(place) and fits(room.with_place(place), sofa.pieces)
  expect find_place(room, sofa.pieces) == by_trying_each(room, sofa.pieces)
}
