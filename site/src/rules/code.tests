import ./helpers { Choices, grown }

test "a design reads back the same, apart from where it stands" (
  choices: Choices,
  legs: Finish,
  cut: u8,
  has_kit: Bool,
  accent: Fabric,
) {
  sofa = grown(choices)
  design = Design(sofa, legs, cut, has_kit).edited(:cover(sofa.pieces.size / 2, accent))
  moved = Sofa.of(lay_out(Edge.at_origin(sofa.pieces[0].left.heading), design.sofa.modules()))
  expect parse(write(design)) == Design(moved, design.legs, design.cut, design.has_kit)
}

test "text can't get round the rules" {
  expect parse("0-oak-0-nokit-oat-recliner-corner-seat") is not none
  expect parse(
    each(
      "",
      "0-oak-0-nokit",
      "0-oak-0-nokit-seat",
      "8-oak-0-nokit-oat-seat",
      "0-oak-0-maybe-oat-seat",
      "0-oak-0-nokit-oat-recliner-corner-recliner",
      "0-oak-0-nokit-oat-right_arm-seat",
    )
  ) is none
}

test "text can't ask for a cut or a kit that the sofa has no use for" {
  (text, kept) = each(
    ("0-oak-2-kit-oat-seat-seat-seat", "0-oak-0-nokit-oat-seat-seat-seat"),
    ("0-oak-0-kit-oat-seat-seat-seat-seat-seat", "0-oak-2-kit-oat-seat-seat-seat-seat-seat"),
    (
      "0-oak-9223372036854775807-kit-oat-seat-seat-seat-seat-seat",
      "0-oak-3-kit-oat-seat-seat-seat-seat-seat",
    ),
  )
  expect parse(text).map(design => write(design)) == kept
}
