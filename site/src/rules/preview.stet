// What a change would do, for showing before it's made.
import ./edits { Edit, propose }
import ./piece { Piece }
import ./sofa { Flaw, Sofa, max_seats }

pub data Preview { pieces: List<Piece>, flaw: Flaw? }

pub fn Preview.of(sofa: Sofa, change: Edit) -> Preview {
  pieces = propose(sofa, change)
  _ = Sofa.of(pieces) catch flaw { return Preview { pieces, flaw } }
  Preview { pieces, flaw: none }
}

pub fn Preview.is_allowed(self) -> Bool { @flaw is none }

// The two pieces that would overlap, if any would.
pub fn Preview.overlapping(self) -> List<Piece> {
  if @flaw is some(:overlap(first, second)) { [@pieces[first], @pieces[second]] } else { [] }
}

// Why the change can't be made, or none if it can.
pub fn Preview.refusal(self) -> Text? {
  match try @flaw {
    :no_seats => "A sofa needs at least one seat."
    :too_many_seats => "A sofa can have up to {max_seats} seats."
    :bad_joint(_) => "Those connectors don't match."
    :overlap(first, second) => describe_overlap(@pieces[first], @pieces[second])
  }
}

fn describe_overlap(first: Piece, second: Piece) -> Text {
  (one, other) = (first.module.kind, second.module.kind)
  (one_name, other_name) = (one.label.lower_ascii(), other.label.lower_ascii())
  both = if one == other { "Two {one_name}s" } else { "The {one_name} and the {other_name}" }
  if first.footprint.is_clear_of(second.footprint) {
    "{both} would collide when reclined."
  } else {
    "{both} would need the same floor."
  }
}
