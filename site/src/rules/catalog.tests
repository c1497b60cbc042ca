test "an arm or a panel connects only at its own end" {
  kind = each(Kind.left_arm, Kind.left_panel)
  expect connects(kind.right, Kind.seat.left) and not connects(Kind.seat.right, kind.left)
  other = kind.mirrored()
  expect connects(Kind.seat.right, other.left) and not connects(other.right, Kind.seat.left)
}

test "no cover's price is rounded" (module: Module) {
  expect module.cover_price() * 100 == module.kind.cover_price * module.fabric.cloth.percent
}

expect Module { kind: :lounger, fabric: :cream }.cover_price() == 250
expect seating == [:seat, :corner, :wedge, :outward_wedge, :recliner, :lounger]

test "a fabric is priced as the cloth that its name says" {
  for fabric in Fabric.all {
    expect fabric.label.ends_with(fabric.cloth.label.lower_ascii())
  }
}
