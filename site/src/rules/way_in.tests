import ./catalog { Kind }
import ./helpers { Choices, grown, kinds_of, sofa_of }
import ./starters { Starter }

fn measured(kinds: [Kind]) -> Int? { way_in(sofa_of(kinds, each(0..8)).pieces)?.cm }

test "a closed box has a way in of 0 cm, whether arms or panels close it" {
  expect measured([:left_arm, :corner, :corner, each(Kind.right_arm, Kind.right_panel)]) == 0
}

test "a lounger narrows the way in, and a recliner's footrest doesn't" {
  (kind, cm) = each((Kind.lounger, 8), (Kind.recliner, 76))
  expect measured([:left_arm, kind, :corner, :seat, :corner, :seat, :right_arm]) == cm
}

test "only the pieces between two others can make them face each other" {
  expect measured([:seat, :wedge, :wedge, :wedge, :wedge]) is none
}

test "an outward wedge undoes an inward one" {
  expect measured([:seat, :corner, :outward_wedge, :corner, :seat]) is none
}

test "two loungers face each other from 90°, and so do two arms or panels" {
  expect measured([:lounger, :seat, :corner, :seat, :lounger]) == 11
  expect measured([:lounger, :seat, :wedge, :lounger]) is none
  (left, right) = (each(Kind.left_arm, Kind.left_panel), each(Kind.right_arm, Kind.right_panel))
  expect measured([left, :corner, right]) == 0 and measured([left, :wedge, right]) is none
}

test "one lounger faces any other piece from 135°" {
  expect measured([:lounger, :seat, :corner, :wedge, :seat]) == 21
  expect measured([:lounger, :seat, :corner, :seat, :right_arm]) is none
}

test "an ordinary L, a curve and a row with two loungers aren't closed in" {
  seats = each<List<Kind>>(
    [:seat, :corner, :seat],
    [:lounger, :corner, :seat],
    [:lounger, :seat, :lounger],
    [:wedge, :wedge],
    [:lounger, :seat, :seat, :corner, :seat, :lounger],
  )
  expect tight_way_in(sofa_of([Kind.left_arm] + seats + [Kind.right_arm], each(0..8)).pieces)
    is none
}

test "60 cm is just wide enough" {
  sofa = sofa_of([:left_arm, :corner, :wedge, :wedge, :wedge], each(0..8))
  expect way_in(sofa.pieces)?.cm == 60 and tight_way_in(sofa.pieces) is none
}

test "no starter is closed in" (starter: Starter) {
  expect tight_way_in(starter.design().sofa.pieces) is none
}

test "neither a turn nor a mirror changes the way in" (choices: Choices) {
  sofa = grown(choices)
  cm = way_in(sofa.pieces)?.cm
  expect way_in(sofa.mirrored().pieces)?.cm == cm
  for heading in 0..8 {
    expect way_in(sofa_of(kinds_of(sofa), heading).pieces)?.cm == cm
  }
}
