import ./helpers { Choices, fabrics_of, grown, kinds_of, row_in, sofa_of }
import ./sofa { Flaw }

fn edited(sofa: Sofa, change: Edit) -> Sofa { Sofa.of(propose(sofa, change)) }

test "a new piece goes inside the arm, and the rest of the sofa stays put" {
  sofa = sofa_of([:left_arm, :seat, :right_panel])
  longer = edited(sofa, :add(:left, :corner))
  expect kinds_of(longer) == [:left_arm, :corner, :seat, :right_panel]
  expect longer.pieces[2..] == sofa.pieces[1..]
  expect kinds_of(edited(sofa, :add(:right, :wedge))) == [:left_arm, :seat, :wedge, :right_panel]
}

test "each end gets the arm or the panel of its own hand" {
  sofa = edited(edited(sofa_of([:seat]), :finish(:left, :arm)), :finish(:right, :arm))
  expect kinds_of(sofa) == [:left_arm, :seat, :right_arm]
  expect kinds_of(edited(sofa, :finish(:left, :panel))) == [:left_panel, :seat, :right_arm]
  expect kinds_of(edited(sofa, :finish(:right, :open))) == [:left_arm, :seat]
  expect edited(sofa, :finish(:right, :arm)) == sofa
}

test "a change in the middle is refused if it brings two footrests together" {
  sofa = sofa_of([:recliner, :corner, :seat, :recliner])
  expect edited(sofa, :remove(2)) fails Flaw.overlap(0, 2)
  expect edited(sofa, :swap(2, :lounger)) fails Flaw.overlap(0, 2)
  expect kinds_of(edited(sofa, :remove(1))) == [:recliner, :seat, :recliner]
  expect edited(sofa_of([:seat]), :remove(0)) fails Flaw.no_seats
}

test "each kind of edit can put a recliner on both ends of a curve, at every angle" {
  (curve, heading) = (List.filled(each(1..=2), Kind.wedge), each(0..8))
  pair = [Kind.recliner] + curve + [Kind.recliner]
  last = pair.size - 1
  (kinds, change) = each(
    (pair[1..].list(), Edit.add(:left, :recliner)),
    (pair[..last].list(), Edit.add(:right, :recliner)),
    (pair[..last].list() + [Kind.seat], Edit.swap(last, :recliner)),
    ([Kind.recliner, :seat] + pair[2..].list(), Edit.swap(1, :wedge)),
    ([Kind.recliner, :seat] + pair[1..].list(), Edit.remove(1)),
    (pair, Edit.turn(1)),
  )
  expect kinds_of(edited(sofa_of(kinds, heading), change)) == pair
}

test "a new piece is in the main fabric, and not in its neighbor's accent" {
  sofa = edited(edited(sofa_of([:seat, :seat, :seat]), :cover_all(:ink)), :cover(2, :rust))
  fabrics = edited(sofa, :add(:right, :seat)).modules().map(module => module.fabric)
  expect fabrics == [:ink, :ink, :rust, :ink]
}

test "only seats count toward the main fabric, and a tie goes to the first in the catalog" {
  chair = row_in([:oat, :ink, :oat])
  expect main_fabric(chair) == :ink
  expect main_fabric(edited(edited(chair, :finish(:left, :panel)), :finish(:right, :panel))) == :ink
  tied = row_in([:ink, :ink, :sage, :sage])
  expect main_fabric(tied) == :sage and main_fabric(tied.mirrored()) == :sage
}

test "any sofa can be turned, and turned back" (choices: Choices) {
  sofa = grown(choices)
  expect edited(edited(sofa, :turn(1)), :turn(-1)) == sofa
}

test "an arm keeps its own cover when it moves out to make room" {
  sofa = edited(sofa_of([:left_arm, :seat, :seat]), :cover(0, :ink))
  expect edited(sofa, :add(:left, :seat)).modules().map(module => module.fabric)
    == [:ink, :oat, :oat, :oat]
  expect edited(sofa, :finish(:left, :arm)) == sofa
}

test "a swapped piece keeps its accent, and a removed one takes only its own away" {
  var fabrics = List.filled(6, Fabric.sage)
  at = each(1..5)
  fabrics[at] = :rust
  swapped = edited(row_in(fabrics), :swap(at, :lounger))
  expect kinds_of(swapped).find(:lounger) == at and fabrics_of(swapped) == fabrics
  expect edited(swapped, :remove(at)).modules() == row_in(List.filled(5, Fabric.sage)).modules()
}

test "a panel keeps the cover of the arm that it replaces, and the other way round" (end: End) {
  sofa = row_in([:ink, :sage, :sage, :rust])
  paneled = edited(sofa, :finish(end, :panel))
  expect fabrics_of(paneled) == [:ink, :sage, :sage, :rust]
  expect edited(paneled, :finish(end, :arm)) == sofa
}

test "an arm or a panel on an open end is in the main fabric" {
  bare = edited(row_in([:ink, :rust, :sage, :sage, :ink]), :finish(:left, :open))
  expect fabrics_of(edited(bare, :finish(:left, each(Ending.arm, Ending.panel))))
    == [:sage, :rust, :sage, :sage, :ink]
}

test "the longer part of the sofa stays put when a piece is swapped or removed" {
  sofa = sofa_of(List.filled(6, Kind.seat), each(0..8))
  expect edited(sofa, :swap(1, :corner)).pieces[2..] == sofa.pieces[2..]
  expect edited(sofa, :swap(4, :corner)).pieces[..4] == sofa.pieces[..4]
  expect edited(sofa, :remove(1)).pieces[1..] == sofa.pieces[2..]
  expect edited(sofa, :remove(4)).pieces[..4] == sofa.pieces[..4]
}

test "a new cover is never refused, and moves nothing" (
  choices: Choices,
  number: u8,
  fabric: Fabric,
) {
  sofa = grown(choices)
  for change in [Edit.cover(number % sofa.pieces.size, fabric), :cover_all(fabric)] {
    expect edited(sofa, change).pieces.map(piece => piece.left)
      == sofa.pieces.map(piece => piece.left)
  }
}

test "a sofa whose ends all but touch can still be turned" {
  curl: List<Kind> = [
    :left_arm, :wedge, :seat, :corner, :outward_wedge, :corner,
    :recliner, :corner, :seat, :outward_wedge, :lounger, :right_arm,
  ]
  expect edited(sofa_of(curl), :turn(1)) succeeds
}
