import ./catalog { Fabric, Kind }
import ./helpers { Choices, all_chains, fabrics_of, grown, kinds_of, row_in, sofa_of }
import ./starters { Starter }

test "each half gets an arm of the hand that it lacks" {
  sofa = sofa_of([:left_panel, :lounger, :seat, :corner, :seat, :recliner, :right_panel])
  split = Split.of(sofa, 2) else panic("two and three seats make two sofas")
  expect kinds_of(split.first) == [:left_panel, :lounger, :seat, :right_arm]
  expect kinds_of(split.second) == [:left_arm, :corner, :seat, :recliner, :right_panel]
}

test "the spare arms are in the main fabric, wherever the accent is" {
  var fabrics = List.filled(6, Fabric.sage)
  fabrics[each(0..6)] = each(Fabric.oat, Fabric.ink)
  sofa = row_in(fabrics)
  expect spare_arms_for(sofa).map(arm => arm.fabric) == [:sage, :sage]
  split = Split.of(sofa, 2) else panic("four seats make two sofas")
  expect fabrics_of(split.first) == fabrics[..3].list() + [Fabric.sage]
  expect fabrics_of(split.second) == [Fabric.sage] + fabrics[3..].list()
}

// It builds each half afresh, with its new arm on.
fn expect_every_usable_joint(sofa: Sofa) {
  kinds = kinds_of(sofa)
  for seats in -1..=sofa.seats() + 1 {
    is_possible = sofa.is_finished()
      and 2 <= seats <= sofa.seats() - 2
      and tight_way_in(sofa_of(kinds[..seats + 1].list() + [Kind.right_arm]).pieces) is none
      and tight_way_in(sofa_of([Kind.left_arm] + kinds[seats + 1..].list()).pieces) is none
    expect (Split.of(sofa, seats) is not none) == is_possible
  }
}

test "a finished sofa splits at every joint that leaves two seats and a way in each side" (
  choices: Choices,
) {
  expect_every_usable_joint(grown(choices))
}

test "every sofa of five seats splits at just those joints" {
  for seats in all_chains(5) {
    sofa = sofa_of([Kind.left_panel] + seats + [Kind.right_arm]) catch _ { continue }
    expect_every_usable_joint(sofa)
  }
}

test "a starter splits at every joint that leaves two seats a side" (starter: Starter) {
  sofa = starter.design().sofa
  for cut in 2..=sofa.seats() - 2 { expect Split.of(sofa, cut) is not none }
}

test "the two sofas are shown clear of each other" (choices: Choices) {
  sofa = grown(choices)
  split = Split.of(sofa, sofa.seats() / 2) else return
  pieces = split.pulled_apart()
  expect pieces.size == sofa.pieces.size + 2
  for at, piece in pieces { expect pieces[..at].all(other => piece.is_clear_of(other)) }
  for piece in pieces[split.first.pieces.size..] {
    expect split.first.pieces.all(other => piece.reach.is_clear_of(other.reach))
  }
}
