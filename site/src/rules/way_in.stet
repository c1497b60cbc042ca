// How much room there is to walk into a sofa.
import ./catalog { Kind }
import ./piece { Piece, shape_of }
import ./sofa { Sofa }

part proofs/mirrored_way_in

// With a narrower way in, a sofa is closed in.
pub const least_way_in = 60

// The space between the pieces at two positions in a chain, with recliners shut.
pub data WayIn { earlier: Int, later: Int, cm: Int }

pub spec fn are_facing(pieces: [Piece], earlier: Int, later: Int) -> Bool {
  if not (0 <= earlier < later < pieces.size) { return false }
  (one, other) = (pieces[earlier].module.kind, pieces[later].module.kind)
  degrees = 45 * pieces[earlier + 1..later].sum(turn_of)
  degrees >= 180
    or (degrees >= 135 and (one == :lounger or other == :lounger))
    or (degrees >= 90 and one == :lounger and other == :lounger)
    or (degrees >= 90 and not one.is_seating() and not other.is_seating())
}

pub spec fn cm_between(pieces: [Piece], earlier: Int, later: Int) -> Int {
  pieces[earlier].footprint.whole_cm_to(pieces[later].footprint)
}

pub spec fn is_closed_in(pieces: [Piece]) -> Bool {
  any later in 0..pieces.size {
    any earlier in 0..later {
      are_facing(pieces, earlier, later)
        and pieces[earlier].footprint.is_within(60, pieces[later].footprint)
    }
  }
}

fn turn_of(piece: Piece) -> Int { shape_of(piece.module.kind).turn }

// The eighths of an inward turn that make two pieces face each other. A lounger reaches forward,
// and an arm or a panel shuts an end, so those close in sooner.
fn turn_to_face(one: Kind, other: Kind) -> Int {
  if one == :lounger and other == :lounger { return 2 }
  if not one.is_seating() and not other.is_seating() { return 2 }
  if one == :lounger or other == :lounger { 3 } else { 4 }
}

// The narrowest space between two pieces that face each other, or none if no two do.
pub fn way_in(pieces: [Piece]) -> WayIn? {
  claim if result is some(way) {
    are_facing(pieces, way.earlier, way.later)
      and pieces[way.earlier].footprint.whole_cm_to(pieces[way.later].footprint) returns _
      and way.cm == cm_between(pieces, way.earlier, way.later)
  }

  claim every later in 0..pieces.size {
    every earlier in 0..later { is_as_narrow(result, pieces, earlier, later) }
  }

  var narrowest: WayIn? = none
  for later in 0..pieces.size {
    for earlier in 0..later {
      invariant every done in 0..later {
        every other in 0..done { is_as_narrow(narrowest, pieces, other, done) }
      }

      invariant every other in 0..earlier { is_as_narrow(narrowest, pieces, other, later) }

      least_turn = turn_to_face(pieces[earlier].module.kind, pieces[later].module.kind)
      if pieces[earlier + 1..later].sum(turn_of) < least_turn { continue }
      cm = pieces[earlier].footprint.whole_cm_to(pieces[later].footprint)
      if narrowest is some(way) and way.cm <= cm { continue }
      narrowest = WayIn { earlier, later, cm }
    }
  }

  narrowest
}

spec fn is_as_narrow(found: WayIn?, pieces: [Piece], earlier: Int, later: Int) -> Bool {
  not are_facing(pieces, earlier, later)
    or (found is some(way) and way.cm <= cm_between(pieces, earlier, later))
}

// The way in, if it's too narrow to walk through.
pub fn tight_way_in(pieces: [Piece]) -> WayIn? {
  claim (result is not none) == is_closed_in(pieces)
  claim result is none or result == way_in(pieces)

  way = try way_in(pieces)
  if way.cm < least_way_in { way } else { none }
}

pub proof fn mirroring_keeps_the_way_in(sofa: Sofa) {
  claim way_in(sofa.mirrored().pieces)?.cm == way_in(sofa.pieces)?.cm

  axis = sofa.piece_at(:left).left.back.x + sofa.piece_at(:right).right.back.x
  way_in_reflects(sofa.pieces, sofa.mirrored().pieces, axis)
  way_in_reflects(sofa.mirrored().pieces, sofa.pieces, axis)
}
