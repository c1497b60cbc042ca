import ./catalog { Kind }
import ./helpers { sofa_of }

fn row(seats: Int, cut: Int) -> Design {
  Design(sofa_of([Kind.left_arm] + List.filled(seats, Kind.seat)), cut: cut, has_kit: true)
}

test "the cut stays with its joint" {
  design = row(7, 3)
  expect design.edited(:add(:left, :seat)).cut == 4
  expect design.edited(:add(:right, :seat)).cut == 3
  expect design.edited(:remove(3)).cut == 2
  expect design.edited(:remove(4)).cut == 3
  expect design.mirrored().cut == 4
}

test "the kit is dropped once the sofa is too short to split" {
  four = row(5, 2).edited(:remove(1))
  expect four.cut == 2 and four.has_kit
  expect not four.edited(:remove(1)).has_kit
}

test "a sofa that's too short to split can't be given a kit, and has no cut even in a mirror" {
  short = row(each(1..4), 0)
  expect not short.with_kit(true).has_kit
  expect short.with_cut(2).cut == 0 and short.mirrored().cut == 0
}

test "the legs, the cut and the kit are each chosen without changing the others" {
  sofa = row(7, 3).sofa
  design = Design(sofa, :walnut, 3, has_kit: true)
  expect design.with_legs(:brass) == Design(sofa, :brass, 3, has_kit: true)
  expect design.with_cut(5) == Design(sofa, :walnut, 5, has_kit: true)
  expect design.with_kit(false) == Design(sofa, :walnut, 3, has_kit: false)
}
