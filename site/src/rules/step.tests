test "a starter isn't the user's own, even after a reload, until anything in it changes" (
  starter: Starter,
) {
  design = code.parse(code.write(starter.design()))?.design else panic("a starter reads back")
  expect not is_own(design)
  expect is_own(design.with_legs(:brass)) and is_own(design.edited(:turn(1)))
  expect is_own(design.edited(:cover(0, :slate)))
}

test "a starter that has only moved across the floor is unchanged" {
  loveseat = Starter.loveseat.design()
  moved = loveseat.edited(:add(:left, :seat)).edited(:remove(3))
  expect moved != loveseat and not is_own(moved)
}
