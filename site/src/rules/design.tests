import ./catalog { Kind }
import ./helpers { corner_room, sofa_of, the_door, the_l }
import ./place { Place }

fn row(seats: Int, cut: Int) -> Design {
  Design(sofa_of([Kind.left_arm] + List.filled(seats, Kind.seat)), cut: cut, has_spare_arms: true)
}

test "the cut stays with its joint" {
  design = row(7, 3)
  expect design.edited(:add(:left, :seat)).cut == 4
  expect design.edited(:add(:right, :seat)).cut == 3
  expect design.edited(:remove(3)).cut == 2
  expect design.edited(:remove(4)).cut == 3
  expect design.mirrored().cut == 4
}

test "the spare arms are dropped once the sofa is too short to split" {
  four = row(5, 2).edited(:remove(1))
  expect four.cut == 2 and four.has_spare_arms
  expect not four.edited(:remove(1)).has_spare_arms
}

test "a sofa that's too short to split can't be given spare arms, and has no cut even in a mirror" {
  short = row(each(1..4), 0)
  expect not short.with_spare_arms(true).has_spare_arms
  expect short.with_cut(2).cut == 0 and short.mirrored().cut == 0
}

test "the legs, the cut and the spare arms are each chosen without changing the others" {
  sofa = row(7, 3).sofa
  design = Design(sofa, :walnut, 3, has_spare_arms: true)
  expect design.with_legs(:brass) == Design(sofa, :brass, 3, has_spare_arms: true)
  expect design.with_cut(5) == Design(sofa, :walnut, 5, has_spare_arms: true)
  expect design.with_spare_arms(false) == Design(sofa, :walnut, 3, has_spare_arms: false)
}

fn finished(seats: [Kind], cut: Int) -> Design {
  Design(sofa_of([Kind.left_arm] + seats.list() + [Kind.right_arm]), cut: cut, has_spare_arms: true)
}

test "an edit that would close one sofa in moves the cut to the nearest usable joint" {
  design =
    finished([:seat, :seat, :corner, :seat, :corner, :seat, :seat], 5).edited(:swap(2, :lounger))
  expect usable_cuts(design.sofa) == [2, 3, 4] and design.cut == 4 and design.has_spare_arms
  expect design.mirrored().cut == 3 and design.mirrored().with_cut(2).cut == 3
  expect design.mirrored().mirrored() == design
}

test "an edit that leaves no usable joint drops the spare arms, and they can't be asked for again" {
  boxed = finished([:corner, :seat, :seat, :seat], 2).edited(:swap(2, :corner))
  expect boxed.split() is none
    and not boxed.has_spare_arms
    and not boxed.with_spare_arms(true).has_spare_arms
  expect boxed.mirrored().mirrored() == boxed
}

test "the cut and the spare arms stay while an end is open, and are judged once it's finished" {
  (seats, cut, has_spare_arms) = each(
    ([Kind.corner, :corner, :seat, :seat, :seat], 3, false),
    ([Kind.seat, :corner, :corner, :seat, :seat], 2, true),
  )
  bare = Design(sofa_of([Kind.left_arm] + seats.list()), cut: 3, has_spare_arms: true)
  expect bare.cut == 3 and bare.has_spare_arms
  done = bare.edited(:finish(:right, :panel))
  expect done.cut == cut and done.has_spare_arms == has_spare_arms
}

test "every choice keeps the room, and a mirror swaps only its side wall" {
  place = Place { across: :left, side_gap: 7, deep: :front, deep_gap: 9 }
  room = corner_room([the_door]).with_place(place)
  design = Design(the_l(), room: room)
  expect design.edited(:turn(1)).with_legs(:brass).with_cut(2).with_spare_arms(true).room == room
  expect design.mirrored().room == room.with_place(Place { ..place, across: :right })
  expect design.mirrored().mirrored() == design
}
