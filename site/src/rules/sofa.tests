import ./catalog { Kind }
import ./helpers { kinds_of, sofa_of }

test "an arm is refused at the wrong end, and in the middle" {
  expect sofa_of([:left_arm, :seat, :right_arm]).seats() == 1
  expect sofa_of([:right_arm, :seat]) fails Flaw.bad_joint(1)
  expect sofa_of([:seat, :left_arm]) fails Flaw.bad_joint(1)
  expect sofa_of([:seat, :right_panel, :seat]) fails Flaw.bad_joint(2)
}

test "pieces that stand apart aren't joined" {
  pieces = sofa_of([:seat, :seat, :seat]).pieces
  expect Sofa.of([pieces[0], pieces[2]]) fails Flaw.bad_joint(1)
}

test "a sofa has from 1 to 20 seats" {
  expect sofa_of([]) fails Flaw.no_seats
  expect sofa_of([:left_arm, :right_arm]) fails Flaw.no_seats
  expect sofa_of(List.filled(20, Kind.seat)).seats() == 20
  expect sofa_of(List.filled(21, Kind.seat)) fails Flaw.too_many_seats
}

test "a footrest may open beside a seat, but not into a lounger or another footrest" {
  heading = each(0..8)
  expect sofa_of([:recliner, :corner, :seat], heading).seats() == 3
  expect sofa_of([:recliner, :corner, :recliner], heading) fails Flaw.overlap(0, 2)
  expect sofa_of([:lounger, :corner, :recliner], heading) fails Flaw.overlap(0, 2)
  expect sofa_of([:recliner, :corner, :seat, :recliner], heading).seats() == 4
}

test "recliners share a curve of one or two wedges, but a longer one takes only one" {
  (wedges, heading) = (each(1..=4), each(0..8))
  curve = [Kind.recliner] + List.filled(wedges, Kind.wedge)
  if wedges <= 2 {
    expect sofa_of(curve + [Kind.recliner], heading).seats() == wedges + 2
  } else {
    expect sofa_of(curve + [Kind.recliner], heading) fails Flaw.overlap(0, _)
    expect sofa_of(curve + [Kind.seat], heading).seats() == wedges + 2
  }
}

test "a recliner and a lounger share one wedge, but not two" {
  heading = each(0..8)
  expect sofa_of([:recliner, :wedge, :lounger], heading).seats() == 3
  expect sofa_of([:recliner, :wedge, :wedge, :lounger], heading) fails Flaw.overlap(0, 3)
}

test "recliners can't lean back into each other" {
  bend = List.filled(4, Kind.outward_wedge)
  expect sofa_of([Kind.recliner] + bend + [Kind.recliner]).seats() == 6
  expect sofa_of([Kind.seat] + bend + [Kind.outward_wedge, :seat]).seats() == 7
  expect sofa_of([Kind.recliner] + bend + [Kind.outward_wedge, :recliner]) fails Flaw.overlap(0, 6)
}

test "a chain can't curl round into its own start" {
  expect sofa_of(List.filled(8, Kind.wedge)).seats() == 8
  expect sofa_of(List.filled(9, Kind.wedge)) fails Flaw.overlap(0, 8)
  expect sofa_of([:corner, :corner, :corner, :corner, :right_panel]) fails Flaw.overlap(0, 4)
}

test "a mirror reverses the chain and swaps the hands of its ends" {
  sofa = sofa_of([:left_arm, :recliner, :wedge, :seat, :seat, :lounger, :right_panel], each(0..8))
  expect kinds_of(sofa.mirrored())
    == [:left_panel, :lounger, :seat, :seat, :wedge, :recliner, :right_arm]
  expect sofa.mirrored().mirrored() == sofa
}
