// Splitting one sofa into two, for a later home.
import ./catalog { Module }
import ./edits { is_main_fabric, main_fabric }
import ./floor { Edge }
import ./piece { Piece, arm_stays_within, extent, footprints_reflect }
import ./sofa { Sofa, count_seats, joints_are_closed, joints_match, lay_out, nothing_overlaps }
import ./way_in { are_mirror_images, closing_in_reflects, is_closed_in, tight_way_in }

part proofs/halves

// With any fewer it would be a chair.
pub const least_seats = 2

// Two sofas that could each be used by itself.
pub type Split { pub readonly first: Sofa, pub readonly second: Sofa }
  claim @first.hides_every_connector() and @second.hides_every_connector()
  claim @first.seats() >= 2 and @second.seats() >= 2
  claim not is_closed_in(@first.pieces) and not is_closed_in(@second.pieces)

// The arms that cover the two sides of an opened joint. The first sofa gets the right arm.
pub fn spare_arms_for(sofa: Sofa) -> List<Module> {
  claim result.size == 2 and result[0].kind == :right_arm and result[1].kind == :left_arm
  claim every arm in result { is_main_fabric(arm.fabric, sofa) }

  fabric = main_fabric(sofa)
  [Module { kind: :right_arm, fabric }, Module { kind: :left_arm, fabric }]
}

// Whether it makes two usable sofas to open the joint that has `seats` seats to its left.
pub spec fn splits_at(sofa: Sofa, seats: Int) -> Bool {
  sofa.hides_every_connector()
    and 2 <= seats <= sofa.seats() - 2
    and not is_closed_in(first_half(sofa, seats + 1))
    and not is_closed_in(second_half(sofa, seats + 1))
}

spec fn first_half(sofa: Sofa, joint: Int) -> [Piece] {
  sofa.pieces[..joint] + [Piece(spare_arms_for(sofa)[0], sofa.pieces[joint].left)]
}

spec fn second_half(sofa: Sofa, joint: Int) -> [Piece] {
  [Piece.ending_at(spare_arms_for(sofa)[1], sofa.pieces[joint].left)] + sofa.pieces[joint..]
}

// Opens the joint that has `seats` seats to its left. It's none if that wouldn't make two sofas.
pub fn Split.of(sofa: Sofa, seats: Int) -> Split? {
  claim (result is not none) == splits_at(sofa, seats)
  claim arms_have_places(sofa, seats)
  claim if result is some(split) {
    split.first.seats() == seats and split.second.seats() == sofa.seats() - seats
  }

  // Every piece is used again, in its own cover, and only the spare arms have to be bought.
  claim if result is some(split) {
    spec joint = split.first.pieces.size - 1
    split.first.modules() == sofa.modules()[..joint] + [spare_arms_for(sofa)[0]]
      and split.second.modules() == [spare_arms_for(sofa)[1]] + sofa.modules()[joint..]
  }

  joint = if sofa.is_finished_at(:left) { seats + 1 } else { seats }
  if not (0 < joint < sofa.pieces.size) { return none }
  (arms, edge) = (spare_arms_for(sofa), sofa.pieces[joint].left)
  (right_arm, left_arm) = (Piece(arms[0], edge), Piece.ending_at(arms[1], edge))
  first = sofa.pieces[..joint].list() + [right_arm]
  second = [left_arm] + sofa.pieces[joint..].list()
  proof seats_on_each_side(sofa, joint)
  proof first_half_is_a_sofa(sofa, joint, right_arm, first)
  proof second_half_is_a_sofa(sofa, joint, left_arm, second)
  Split { first: try usable_sofa(first), second: try usable_sofa(second) }
}

fn usable_sofa(take pieces: List<Piece>) -> Sofa? {
  sofa = Sofa.of(pieces) catch _ { return none }
  if tight_way_in(sofa.pieces) is not none { return none }
  if sofa.is_finished() and sofa.seats() >= least_seats { sofa } else { none }
}

// The numbers of seats that the first sofa could keep, from the fewest to the most.
pub fn usable_cuts(sofa: Sofa) -> List<Int> {
  claim every cut: Int { result.has(cut) == splits_at(sofa, cut) }
  claim every cut in 0..sofa.seats() { arms_have_places(sofa, cut) }

  var cuts = List<Int>()
  for cut in 0..sofa.seats() {
    invariant every done: Int { cuts.has(done) == (done < cut and splits_at(sofa, done)) }

    if Split.of(sofa, cut) is not none { cuts.push(cut) }
  }

  cuts
}

// Both sofas' pieces, with the second moved on from the joint until it's clear of the first.
pub fn Split.pulled_apart(self) -> List<Piece> {
  var start = @second.piece_at(:left).left
  loop {
    start = Edge { ..start, back: start.point(100, 0) }
    moved = lay_out(start, @second.modules())
    if moved.all(piece => @first.pieces.all(other => piece.reach.is_clear_of(other.reach))) {
      return @first.pieces + moved
    }
  }
}

// The sofa's pieces, turned to take the least floor, as they would be in a room of their own.
pub fn squared_up(sofa: Sofa) -> List<Piece> {
  layouts = List.filled_by(4, heading => lay_out(Edge.at_origin(heading), sofa.modules()))
  layouts.min_by(pieces => {
    floor = extent(pieces, :upright)
    (floor.x.whole_cm() * floor.y.whole_cm(), floor.y.whole_cm())
  }) else panic("there are four layouts")
}
