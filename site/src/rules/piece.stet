// The shape of each piece, and the floor that it needs once it has a place.
import ./catalog { Kind, Module }
import ./floor { Edge, Patch, turned }

// Every joint is this deep, from the back of the sofa to the front.
pub const depth = 96

// An open recliner's back leans this far behind it, and its footrest reaches this far in front.
pub const lean = 24
pub const footrest = 60

// A shape is symmetrical, so it's described from one side, in centimeters along the chain and
// toward the front.
// - Both sides are `half_width` and `pivot` from one point, about which the chain makes its `turn`.
// - `length` is how far forward a side reaches.
// - `shoulder` is a point that's far enough out to take in the bulge of a piece that turns.
pub data Shape {
  half_width: u8 = 0,
  pivot: i16 = 0,
  turn: i8 = 0,
  length: u8 = depth,
  shoulder: (u8, u8) = (0, 0),
}

pub table shape_of(kind: Kind) -> Shape {
  :seat                       => Shape { half_width: 38 }
  :recliner                   => Shape { half_width: 40 }
  :lounger                    => Shape { half_width: 44, length: 164 }
  :corner                     => Shape { pivot: depth, turn: 2, shoulder: (depth, 0) }
  :wedge                      => Shape { pivot: 150, turn: 1, shoulder: (30, 0) }
  :outward_wedge              => Shape { pivot: -44, turn: -1, shoulder: (28, depth) }
  :left_arm or :right_arm     => Shape { half_width: 11 }
  :left_panel or :right_panel => Shape { half_width: 3 }
}

// `edge` is where the piece's left side stands.
pub data Piece { module: Module, edge: Edge }

pub fn Piece.right_edge(self) -> Edge {
  shape = shape_of(@module.kind)
  across(@edge, shape.half_width, shape.pivot, shape.turn)
}

// Places a module by its right side.
pub fn Piece.ending_at(module: Module, right_edge: Edge) -> Piece {
  shape = shape_of(module.kind)
  Piece { module, edge: across(right_edge, -i16(shape.half_width), shape.pivot, -shape.turn) }
}

// Goes from one side of a piece to its pivot, turns there, and comes back out at the other side.
fn across(edge: Edge, along: i16, pivot: i16, turn: i8) -> Edge {
  middle = Edge { back: edge.point(along, pivot), heading: turned(edge.heading, turn) }
  Edge { ..middle, back: middle.point(along, -pivot) }
}

pub type Posture = upright | reclined

// The floor that the piece stands on or reaches over.
pub fn Piece.patch(self, posture: Posture) -> Patch {
  shape = shape_of(@module.kind)
  is_open = @module.kind == :recliner and posture == :reclined
  back: i16 = if is_open { -lean } else { 0 }
  front: i16 = if is_open { depth + footrest } else { shape.length }
  (along, forward) = shape.shoulder
  side_patch(@edge, back, front, along, forward)
    .joined(side_patch(@right_edge(), back, front, -i16(along), forward))
}

fn side_patch(
  edge: Edge,
  back: i16,
  front: i16,
  shoulder_along: i16,
  shoulder_forward: i16,
) -> Patch {
  Patch.at(edge.point(0, back))
    .joined(Patch.at(edge.point(0, front)))
    .joined(Patch.at(edge.point(shoulder_along, shoulder_forward)))
}

pub fn Piece.is_clear_of(self, other: Piece) -> Bool {
  @patch(:reclined).is_clear_of(other.patch(:reclined))
}

// The floor that a group of pieces spans.
pub fn extent(pieces: [Piece], posture: Posture) -> Patch {
  require not pieces.is_empty()

  var whole = pieces[0].patch(posture)
  for piece in pieces[1..] { whole = whole.joined(piece.patch(posture)) }
  whole
}
