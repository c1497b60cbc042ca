// All that the couple have chosen.
import ./catalog { Finish }
import ./edits { Edit, chain_after, propose }
import ./room { Room }
import ./sofa { Sofa, chain_of, count_seats, joints_match, max_seats, nothing_overlaps }
import ./split { Split, arms_have_places, least_seats, splits_at, splits_reflect, usable_cuts }

// `cut` is how many seats the first sofa would keep in a split, and `has_spare_arms` says whether
// the two arms for that are to be ordered now. There's no `room` until something about it has been
// changed.
pub type Design {
  pub readonly sofa: Sofa,
  pub readonly legs: Finish,
  pub readonly cut: Int,
  pub readonly has_spare_arms: Bool,
  pub readonly room: Room?,
}
  // The cut leaves two seats a side. A sofa that's too short has no cut and no spare arms.
  claim if @sofa.seats() >= 4 {
    2 <= @cut <= @sofa.seats() - 2
  } else {
    @cut == 0 and not @has_spare_arms
  }
  // A finished sofa does split at its cut, unless it splits nowhere and has no spare arms.
  claim if @sofa.hides_every_connector() and not splits_at(@sofa, @cut) {
    not @has_spare_arms and not can_split(@sofa)
  }
  // Only the proof about mirrors needs this.
  claim every cut in 0..@sofa.seats() { arms_have_places(@sofa, cut) }

// Takes the nearest cut that leaves two usable sofas, and drops the spare arms if there's none.
// While an end is open, it goes by the number of seats alone.
pub fn Design.new(
  sofa: Sofa,
  legs: Finish = :oak,
  cut: Int = 0,
  has_spare_arms: Bool = false,
  room: Room? = none,
) -> Design {
  claim result.sofa == sofa and result.legs == legs and result.room == room
  claim result.has_spare_arms == (has_spare_arms and may_have_spare_arms(sofa))
  claim if 2 <= cut <= sofa.seats() - 2 and (splits_at(sofa, cut) or not can_split(sofa)) {
    result.cut == cut
  }

  claim every other: Int {
    spec farther = (other - cut).abs() - (result.cut - cut).abs()
    if splits_at(sofa, other) { farther > 0 or (farther == 0 and result.cut <= other) }
  }

  seats = sofa.seats()
  if seats < 2 * least_seats {
    return Design { sofa, legs, cut: 0, has_spare_arms: false, room }
  }

  wanted = cut.clamp(least_seats, seats - least_seats)
  if not sofa.is_finished() {
    return Design { sofa, legs, cut: wanted, has_spare_arms, room }
  }

  nearest = usable_cuts(sofa).min_by(other => ((other - wanted).abs(), other))
    else return Design { sofa, legs, cut: wanted, has_spare_arms: false, room }
  Design { sofa, legs, cut: nearest, has_spare_arms, room }
}

spec fn can_split(sofa: Sofa) -> Bool {
  any cut: Int { splits_at(sofa, cut) }
}

spec fn may_have_spare_arms(sofa: Sofa) -> Bool {
  if sofa.hides_every_connector() { can_split(sofa) } else { sofa.seats() >= 4 }
}

pub fn Design.with_legs(self, legs: Finish) -> Design { Design { ..self, legs } }

pub fn Design.with_cut(self, cut: Int) -> Design {
  Design(@sofa, @legs, cut, @has_spare_arms, @room)
}

pub fn Design.with_spare_arms(self, has_spare_arms: Bool) -> Design {
  Design(@sofa, @legs, @cut, has_spare_arms, @room)
}

pub fn Design.with_room(self, take room: Room?) -> Design { Design { ..self, room } }

// A design that has no room stands in the other's.
pub fn Design.visiting(self, other: Design) -> Design {
  if @room is none { @with_room(other.room) } else { self }
}

pub fn Design.split(self) -> Split? {
  claim (result is not none) == can_split(@sofa)

  Split.of(@sofa, @cut)
}

pub fn Design.mirrored(self) -> Design {
  claim result.sofa == @sofa.mirrored()
    and result.legs == @legs
    and result.has_spare_arms == @has_spare_arms
  claim if @sofa.seats() >= 4 { result.cut == @sofa.seats() - @cut }
  claim result.room == @room?.after_mirror()

  image =
    Design(@sofa.mirrored(), @legs, @sofa.seats() - @cut, @has_spare_arms, @room?.after_mirror())
  proof splits_reflect(@sofa, image.sofa)
  proof splits_reflect(image.sofa, @sofa)
  prove image.sofa.is_finished() == @sofa.is_finished()
  prove can_split(image.sofa) == can_split(@sofa)
  image
}

// The cut stays with its joint, as far as it can.
pub fn Design.edited(self, change: Edit) -> Design {
  claim if succeeds {
    chain_of(result.sofa.pieces) == chain_after(@sofa, change)
      and result.legs == @legs
      and result.room == @room
      and result.has_spare_arms == (@has_spare_arms and may_have_spare_arms(result.sofa))
  }

  claim if fails {
    spec pieces = propose(@sofa, change)
    not (1 <= count_seats(pieces) <= max_seats
      and joints_match(pieces)
      and nothing_overlaps(pieces))
  }

  cut = match change {
    :add(:left, _) => @cut + 1
    :remove(at) if count_seats(@sofa.pieces[..at]) < @cut => @cut - 1
    else => @cut
  }

  Design(Sofa.of(propose(@sofa, change)), @legs, cut, @has_spare_arms, @room)
}
