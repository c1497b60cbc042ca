import ./catalog { Kind }
import ./helpers { sofa_of }

fn row(seats: Int, cut: Int) -> Design {
  Design { sofa: sofa_of([Kind.left_arm] + List.filled(seats, Kind.seat)), cut, has_kit: true }
}

test "the cut stays with its joint" {
  design = row(7, 3)
  expect design.edited(:add(:left, :seat)).cut == 4
  expect design.edited(:add(:right, :seat)).cut == 3
  expect design.edited(:remove(3)).cut == 2
  expect design.edited(:remove(4)).cut == 3
  expect design.mirrored().cut == 4
}

test "the kit is dropped once the sofa is too short to split" {
  four = row(5, 2).edited(:remove(1))
  expect four.cut == 2 and four.has_kit
  expect not four.edited(:remove(1)).has_kit
}
