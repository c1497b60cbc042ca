import ./helpers { Choices, corner_room, grown, room_around, the_door, the_l }

test "a design reads back the same, apart from where it stands" (
  choices: Choices,
  legs: Finish,
  cut: u8,
  has_spare_arms: Bool,
  accent: Fabric,
) {
  sofa = grown(choices)
  design = Design(sofa, legs, cut, has_spare_arms).edited(:cover(sofa.pieces.size / 2, accent))
  moved = Sofa.of(lay_out(Edge.at_origin(sofa.pieces[0].left.heading), design.sofa.modules()))
  expect parse(write(design))?.design
    == Design(moved, design.legs, design.cut, design.has_spare_arms)
}

test "recliners on both ends of a curve are read at every angle, unless they'd overlap" {
  (wedges, heading) = (each(1..=3), each(0..8))
  cut = if wedges == 1 { 0 } else { 2 }
  text =
    "{heading}-oak-{cut}-nokit-ink-left_arm-recliner{"-wedge".repeat(wedges)}-recliner-right_arm"
  expect parse(text).map(parsed => write(parsed.design))
    == if wedges <= 2 { some(text) } else { none }
}

test "text can't get round the rules" {
  expect parse("0-oak-0-nokit-oat-recliner-corner-seat") is not none
  expect parse(
    each(
      "",
      "0-oak-0-nokit",
      "0-oak-0-nokit-seat",
      "8-oak-0-nokit-oat-seat",
      "0-oak-0-maybe-oat-seat",
      "0-oak-0-nokit-oat-recliner-corner-recliner",
      "0-oak-0-nokit-oat-right_arm-seat",
    )
  ) is none
}

test "text can't ask for a cut or spare arms that the sofa has no use for" {
  (text, kept) = each(
    ("0-oak-2-kit-oat-seat-seat-seat", "0-oak-0-nokit-oat-seat-seat-seat"),
    ("0-oak-0-kit-oat-seat-seat-seat-seat-seat", "0-oak-2-kit-oat-seat-seat-seat-seat-seat"),
    (
      "0-oak-9223372036854775807-kit-oat-seat-seat-seat-seat-seat",
      "0-oak-3-kit-oat-seat-seat-seat-seat-seat",
    ),
  )
  expect parse(text).map(parsed => write(parsed.design)) == kept
}

test "text drops the spare arms just when it asks for them and the sofa can't have them" (
  choices: Choices,
) {
  design = Design(grown(choices))
  text = write(design)
  expect parse(text)?.drops_spare_arms == false
  expect parse(text.replace("nokit", "kit"))?.drops_spare_arms
    == not design.with_spare_arms(true).has_spare_arms
}

test "a room reads back the same" (seed: u32) {
  design = Design(the_l(), room: room_around(the_l(), seed, 200))
  expect parse(write(design))?.design == design
}

test "a room follows the sofa's own code" {
  design = Design(the_l(), room: corner_room([the_door, :fixture(:table, 110, 180, 100, 60)]))
  expect write(design)
    == write(design.with_room(none))
      + "-room-400-350-left-0-back-0-door-left-200-80-table-110-180-100-60"
}

test "text can't get round the room's rules" {
  seat = "0-oak-0-nokit-oat-seat"
  expect parse("{seat}-room-100-3000-right-3000-front-0{"-door-back-20-80".repeat(12)}") is not none
  room = each(
    "",
    "400-350",
    "99-350-left-0-back-0",
    "400-350-left-3001-back-0",
    "400-350-centered-5-back-0",
    "400-350-back-0-left-0",
    "400-350-left-0-back-0-door-left-271-80",
    "400-350-left-0-back-0-door-left-200",
    "400-350-left-0-back-0-table-0-0-0-60",
    "400-350-left-0-back-0-piano-0-0-60-60",
    "400-350-left-0-back-0-table-9223372036854775807-0-60-60",
    "400-350-left-0-back-0{"-door-back-20-80".repeat(13)}",
  )
  expect parse("{seat}-room-{room}") is none
}
