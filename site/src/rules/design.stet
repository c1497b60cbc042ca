// All that the couple have chosen.
import ./catalog { Finish }
import ./edits { Edit, chain_after, propose }
import ./sofa { Sofa, chain_of, count_seats, joints_match, max_seats, nothing_overlaps }
import ./split { Split, least_seats }

// `cut` is how many seats the first sofa would keep in a split, and `has_kit` says whether the arms
// for that are to be ordered now.
pub type Design {
  pub readonly sofa: Sofa,
  pub readonly legs: Finish,
  pub readonly cut: Int,
  pub readonly has_kit: Bool,
}
  // The cut leaves two seats a side. A sofa that's too short for that has no cut and no kit.
  claim if @sofa.seats() >= 4 { 2 <= @cut <= @sofa.seats() - 2 } else { @cut == 0 and not @has_kit }

// Takes the nearest cut that leaves two sofas, and drops the kit if there's no such cut.
pub fn Design.new(sofa: Sofa, legs: Finish = :oak, cut: Int = 0, has_kit: Bool = false) -> Design {
  claim result.sofa == sofa and result.legs == legs
  claim result.has_kit == (has_kit and sofa.seats() >= 4)
  claim if 2 <= cut <= sofa.seats() - 2 { result.cut == cut }

  seats = sofa.seats()
  if seats < 2 * least_seats { return Design { sofa, legs, cut: 0, has_kit: false } }
  Design { sofa, legs, cut: cut.clamp(least_seats, seats - least_seats), has_kit }
}

pub fn Design.with_legs(self, legs: Finish) -> Design { Design { ..self, legs } }

pub fn Design.with_cut(self, cut: Int) -> Design { Design(@sofa, @legs, cut, @has_kit) }

pub fn Design.with_kit(self, has_kit: Bool) -> Design { Design(@sofa, @legs, @cut, has_kit) }

pub fn Design.split(self) -> Split? {
  claim (result is not none) == (@sofa.hides_every_connector() and @sofa.seats() >= 4)

  Split.of(@sofa, @cut)
}

pub fn Design.mirrored(self) -> Design {
  claim result.sofa == @sofa.mirrored() and result.legs == @legs and result.has_kit == @has_kit
  claim if @sofa.seats() >= 4 { result.cut == @sofa.seats() - @cut }

  Design(@sofa.mirrored(), @legs, @sofa.seats() - @cut, @has_kit)
}

// The cut stays with its joint, as far as it can.
pub fn Design.edited(self, change: Edit) -> Design {
  claim if succeeds {
    chain_of(result.sofa.pieces) == chain_after(@sofa, change)
      and result.legs == @legs
      and result.has_kit == (@has_kit and result.sofa.seats() >= 4)
  }

  claim if fails {
    spec pieces = propose(@sofa, change)
    not (1 <= count_seats(pieces) <= max_seats
      and joints_match(pieces)
      and nothing_overlaps(pieces))
  }

  cut = match change {
    :add(:left, _) => @cut + 1
    :remove(at) if count_seats(@sofa.pieces[..at]) < @cut => @cut - 1
    else => @cut
  }

  Design(Sofa.of(propose(@sofa, change)), @legs, cut, @has_kit)
}
