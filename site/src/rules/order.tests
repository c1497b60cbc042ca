import ./catalog { Fabric }
import ./helpers { Choices, grown, row_in, sofa_of }

fn finished(choices: Choices, has_spare_arms: Bool) -> Design {
  Design(
    grown(Choices { ..choices, left: :arm, right: :panel }),
    cut: 2,
    has_spare_arms: has_spare_arms,
  )
}

fn order_for(design: Design) -> Order { Order.of(design) else panic("both ends are finished") }

test "an order lists each piece, cover, connector and leg" {
  sofa = sofa_of([:left_arm, :seat, :seat, :lounger, :right_panel])
  order = order_for(Design(sofa, legs: :walnut).edited(:cover(2, :rust)))
  expect order.lines().map(line => "{line.quantity} {line.part.label()} {line.amount()}") == [
    "1 Left arm 150", "2 Seat 840", "1 Lounger 690", "1 Right panel 50",
    "1 Left arm cover, Oat linen 60", "1 Seat cover, Oat linen 120",
    "1 Seat cover, Rust velvet 180",
    "1 Lounger cover, Oat linen 200", "1 Right panel cover, Oat linen 20",
    "4 Hook plate 36", "4 Pin plate 20", "16 Walnut leg 176",
  ]
  expect order.total() == 2542
}

test "the spare arms are two more in the main fabric, with their connectors and legs" {
  design =
    Design(row_in([:ink, :sage, :sage, :rust, :sage, :ink]), legs: :brass, has_spare_arms: true)
  expect order_for(design).lines().map(line => "{line.quantity} {line.part.label()}") == [
    "2 Left arm", "4 Seat", "2 Right arm",
    "1 Left arm cover, Ink velvet", "3 Seat cover, Sage linen", "1 Seat cover, Rust velvet",
    "1 Right arm cover, Ink velvet", "1 Right arm cover, Sage linen",
    "1 Left arm cover, Sage linen",
    "6 Hook plate", "6 Pin plate", "24 Brass leg",
  ]

  // That's $2,280 of pieces, $840 of covers, $84 of plates and $360 of legs.
  expect order_for(design).total() == 3564
}

// The maker reads only the labels, and the page's table tells its rows apart by them.
test "no two parts have the same label" {
  var parts = [Part.hook, :pin].list() + Finish.all.map(finish => Part.leg(finish))
  for kind in Kind.all {
    parts.push(:frame(kind))
    for fabric in Fabric.all { parts.push(:cover(Module { kind, fabric })) }
  }

  expect Set.of(parts.map(part => part.label())).size == parts.size
}

test "there's no order while either end is open" {
  expect Order.of(Design(sofa_of([:left_arm, :seat]))) is none
  expect Order.of(Design(sofa_of([:seat, :right_arm]))) is none
}

test "there's one hook and one pin for each joint" (choices: Choices, has_spare_arms: Bool) {
  design = finished(choices, has_spare_arms)
  joints = design.sofa.pieces.size - 1 + Int(design.has_spare_arms)
  quantities = order_for(design).quantities
  expect quantities.get(:hook) == joints and quantities.get(:pin) == joints
}

test "the running price is the order's total, and a mirror doesn't change it" (
  choices: Choices,
  has_spare_arms: Bool,
) {
  design = finished(choices, has_spare_arms)
  expect order_for(design).total() == price_of(modules_to_buy(design), design.legs)
  expect order_for(design.mirrored()).total() == order_for(design).total()
  expect order_for(design.mirrored().mirrored()).lines() == order_for(design).lines()
}
