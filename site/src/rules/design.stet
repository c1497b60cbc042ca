// All that the couple have chosen.
import ./catalog { Finish }
import ./edits { Edit, propose }
import ./sofa { Sofa, count_seats }
import ./split { Split, least_seats }

// `cut` is how many seats the first sofa would keep in a split, and `has_kit` says whether the arms
// for that are to be ordered now.
pub data Design { sofa: Sofa, legs: Finish = :oak, cut: Int, has_kit: Bool = false }

pub fn Design.split(self) -> Split? { Split.of(@sofa, @cut) }

pub fn Design.mirrored(self) -> Design {
  Design { ..self, sofa: @sofa.mirrored(), cut: @sofa.seats() - @cut }
}

// The cut stays with its joint, as far as it can.
pub fn Design.edited(self, change: Edit) -> Design {
  cut = match change {
    :add(:left, _) => @cut + 1
    :remove(at) if count_seats(@sofa.pieces[..at]) < @cut => @cut - 1
    else => @cut
  }

  Design { ..self, sofa: Sofa.of(propose(@sofa, change)) }.with_cut(cut)
}

// Takes the nearest cut that leaves two sofas. A sofa that's too short for any has no use for a
// kit.
pub fn Design.with_cut(self, cut: Int) -> Design {
  seats = @sofa.seats()
  if seats < 2 * least_seats { return Design { ..self, cut: 0, has_kit: false } }
  Design { ..self, cut: cut.clamp(least_seats, seats - least_seats) }
}
