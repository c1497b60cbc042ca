// A sofa, and the rules that every sofa keeps. Other files propose a list of pieces, and `Sofa.of`
// decides whether that's a sofa.
import ./catalog { Module, connects }
import ./floor { Edge, Point }
import ./piece { Piece, Posture }

// The longest chain that the page draws clearly. It also bounds the work that a link can ask for.
pub const max_seats = 20

// `pieces` runs from the left end to the right end.
pub type Sofa { pub readonly pieces: List<Piece> }
  claim 1 <= count_seats(@pieces) <= max_seats
  claim joints_match(@pieces)
  claim joints_are_closed(@pieces)
  claim nothing_overlaps(@pieces)

pub spec fn joints_match(pieces: [Piece]) -> Bool {
  every at in 1..pieces.size {
    pieces[at - 1].module.kind.right == :hook and pieces[at].module.kind.left == :pin
  }
}

pub spec fn joints_are_closed(pieces: [Piece]) -> Bool {
  every at in 1..pieces.size { pieces[at - 1].right == pieces[at].left }
}

pub spec fn nothing_overlaps(pieces: [Piece]) -> Bool {
  every later in 0..pieces.size {
    every earlier in 0..later { pieces[earlier].is_clear_of(pieces[later]) }
  }
}

// Why some pieces aren't a sofa. The numbers are positions in their list.
pub type Flaw = no_seats | too_many_seats | bad_joint(Int) | overlap(Int, Int)

pub fn Sofa.of(take pieces: List<Piece>) -> Sofa fails Flaw {
  claim succeeds
    == (1 <= count_seats(pieces) <= max_seats
      and joints_match(pieces)
      and joints_are_closed(pieces)
      and nothing_overlaps(pieces))
  claim if succeeds { result.pieces == pieces }

  seats = count_seats(pieces)
  if seats == 0 { fail Flaw.no_seats }
  if seats > max_seats { fail Flaw.too_many_seats }
  for at in 1..pieces.size {
    if not is_joined(pieces[at - 1], pieces[at]) { fail Flaw.bad_joint(at) }
  }

  for later in 0..pieces.size {
    for earlier in 0..later {
      if not pieces[earlier].is_clear_of(pieces[later]) { fail Flaw.overlap(earlier, later) }
    }
  }

  Sofa { pieces }
}

fn is_joined(first: Piece, second: Piece) -> Bool {
  connects(first.module.kind.right, second.module.kind.left) and first.right == second.left
}

pub fn count_seats(pieces: [Piece]) -> Int { pieces.count(piece => piece.module.kind.is_seating()) }

// Seats are numbered from 1, from the left end. `at` is the seat's position in the chain.
pub fn seat_number(pieces: [Piece], at: Int) -> Int { count_seats(pieces[..at + 1]) }

// What the pieces are, apart from where they stand.
pub spec fn chain_of(pieces: [Piece]) -> [Module] { pieces.map(piece => piece.module) }

// Follows the joints from `start`, and gives each module its place.
pub fn lay_out(start: Edge, modules: [Module]) -> List<Piece> {
  claim chain_of(result) == modules and joints_are_closed(result)
  claim result.is_empty() or result[0].left == start

  var pieces = List<Piece>(), edge = start
  for at, module in modules {
    invariant if at == 0 {
      edge == start
    } else {
      pieces[0].left == start and edge == pieces[at - 1].right
    }

    piece = Piece(module, edge)
    edge = piece.right
    pieces.push(piece)
  }

  pieces
}

pub type End = left | right

pub fn Sofa.seats(self) -> Int {
  // Only the pieces at the ends can be arms or panels.
  claim result == @pieces.size - Int(@is_finished_at(:left)) - Int(@is_finished_at(:right))

  count_seats(@pieces)
}

pub fn Sofa.modules(self) -> List<Module> { @pieces.map(piece => piece.module) }

pub fn Sofa.piece_at(self, end: End) -> Piece {
  match end {
    :left => @pieces[0]
    :right => @pieces[@pieces.size - 1]
  }
}

pub fn Sofa.is_finished_at(self, end: End) -> Bool {
  kind = @piece_at(end).module.kind
  (if end == :left { kind.left } else { kind.right }) == :upholstered
}

pub fn Sofa.is_finished(self) -> Bool {
  claim result == @hides_every_connector()

  @is_finished_at(:left) and @is_finished_at(:right)
}

// Each side of each piece is either upholstered, or stands against the next piece's connector.
pub spec fn Sofa.hides_every_connector(self) -> Bool {
  every at, piece in @pieces {
    (piece.module.kind.left == :upholstered or (at > 0 and is_joined(@pieces[at - 1], piece)))
      and (piece.module.kind.right == :upholstered
        or (at + 1 < @pieces.size and is_joined(piece, @pieces[at + 1])))
  }
}

// The mirror stands midway between the two ends, so the sofa stays where it was. A mirror image is
// proved to keep every rule, so this needs no check and can't be refused.
pub fn Sofa.mirrored(self) -> Sofa {
  claim result.is_mirror_image_of(self) and result.seats() == @seats()

  axis = @piece_at(:left).left.back.x + @piece_at(:right).right.back.x
  var images = List<Piece>()
  for at, piece in @pieces {
    invariant images.size == at and count_seats(images) == count_seats(@pieces[..at])
    invariant every i in 0..at { images[i].is_mirror_image_of(@pieces[i], axis) }

    images.push(piece.mirrored(axis))
  }

  // Each joint is now met from its other side.
  prove every at in 1..images.size {
    images[at].module.kind.right == :hook and images[at - 1].module.kind.left == :pin
  }

  Sofa { pieces: images.reversed() }
}

pub spec fn Sofa.is_mirror_image_of(self, other: Sofa) -> Bool {
  last = other.pieces.size - 1
  axis = other.pieces[0].left.back.x + other.pieces[last].right.back.x
  @pieces.size == other.pieces.size and every at in 0..=last {
    @pieces[at].is_mirror_image_of(other.pieces[last - at], axis)
  }
}

pub proof fn mirroring_twice_gives_the_same_sofa(sofa: Sofa) {
  claim sofa.mirrored().mirrored() == sofa
}

// The harm that the rule about overlaps is there to prevent.
pub proof fn no_spot_is_under_two_pieces(sofa: Sofa, first: Int, second: Int, spot: Point) {
  require 0 <= first < second < sofa.pieces.size
  claim every first_posture: Posture {
    every second_posture: Posture {
      not (is_under(spot, sofa.pieces[first], first_posture)
        and is_under(spot, sofa.pieces[second], second_posture))
    }
  }
}

spec fn is_under(spot: Point, piece: Piece, posture: Posture) -> Bool {
  match posture {
    :upright => piece.footprint.surrounds(spot)
    :reclined => piece.sweep.surrounds(spot)
  }
}
