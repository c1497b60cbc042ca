// The shape of each piece, and the floor that it needs once it has a place.
import ./catalog { Kind, Module }
import ./floor { Edge, Patch, Point, turned }

part proofs/arms
part proofs/curves
part proofs/neighbors
part proofs/reflection

// Every joint is this deep, from the back of the sofa to the front.
pub const depth = 96

// An open recliner's back leans this far behind it, and its footrest reaches this far in front.
pub const lean = 24
pub const footrest = 60

// A footrest is narrower than its seat, and rounded. So it never passes over the two front corners
// of its floor, up to a diagonal that's this far along each side.
const bevel = 6

// A shape is symmetrical, so it's described from one side, in centimeters along the chain and
// toward the front.
// - Both sides are `half_width` and `pivot` from one point, about which the chain makes its `turn`.
// - `length` is how far forward a side reaches.
// - `shoulder` is a tip that lies on neither side, as a corner's does. A wedge needs none, since
//   its arc runs from one heading to the next, and so stays inside the patch that holds its ends.
pub data Shape {
  half_width: u8 = 0,
  pivot: i16 = 0,
  turn: i8 = 0,
  length: u8 = depth,
  shoulder: (u8, u8) = (0, 0),
}

pub table shape_of(kind: Kind) -> Shape {
  :seat                       => Shape { half_width: 38 }
  :recliner                   => Shape { half_width: 40 }
  :lounger                    => Shape { half_width: 44, length: 164 }
  :corner                     => Shape { pivot: depth, turn: 2, shoulder: (depth, 0) }
  :wedge                      => Shape { pivot: 150, turn: 1 }
  :outward_wedge              => Shape { pivot: -44, turn: -1 }
  :left_arm or :right_arm     => Shape { half_width: 11 }
  :left_panel or :right_panel => Shape { half_width: 3 }
}

pub type Posture = upright | reclined

// A module in its place.
// - `footprint` is the floor that it stands on.
// - `sweep` also takes in all that it passes over as it reclines. No other piece may enter that.
// - `reach` is the sweep with square corners. The sofa's size and its fit in a room go by that.
pub type Piece {
  pub readonly module: Module,
  pub readonly left: Edge,
  pub readonly right: Edge,
  pub readonly footprint: Patch,
  pub readonly sweep: Patch,
  pub readonly reach: Patch,
}
  claim are_sides_of(shape_of(@module.kind), @left, @right)
  claim footprint_of(shape_of(@module.kind), @left, @right) returns _
  claim @footprint == footprint_of(shape_of(@module.kind), @left, @right)
  claim sweep_of(@module.kind, @left, @right, @footprint) returns _
  claim @sweep == sweep_of(@module.kind, @left, @right, @footprint)
  claim reach_of(@module.kind, @left, @right, @footprint) returns _
  claim @reach == reach_of(@module.kind, @left, @right, @footprint)
  claim every point: Point {
    if @footprint.surrounds(point) { @sweep.surrounds(point) and @reach.surrounds(point) }
  }

spec fn are_sides_of(shape: Shape, left: Edge, right: Edge) -> Bool {
  right.heading == (left.heading + shape.turn).floor_mod(8)
    and left.x_at(shape.half_width, shape.pivot) == right.x_at(-shape.half_width, shape.pivot)
    and left.y_at(shape.half_width, shape.pivot) == right.y_at(-shape.half_width, shape.pivot)
}

pub fn Piece.new(module: Module, left: Edge) -> Piece {
  claim result.module == module and result.left == left

  shape = shape_of(module.kind)
  right = other_side(left, shape, 1)
  footprint = footprint_of(shape, left, right)
  sweep = sweep_of(module.kind, left, right, footprint)
  reach = reach_of(module.kind, left, right, footprint)
  Piece { module, left, right, footprint, sweep, reach }
}

// Places a module by its right side.
pub fn Piece.ending_at(module: Module, right: Edge) -> Piece {
  claim result.module == module and result.right == right

  Piece(module, other_side(right, shape_of(module.kind), -1))
}

// It's 1 for left to right along the chain, and -1 for right to left.
type Direction = i8 where it == 1 or it == -1

// Goes from one side of a piece to its pivot, turns there, and comes back out at the other side.
fn other_side(edge: Edge, shape: Shape, direction: Direction) -> Edge {
  claim if direction == 1 {
    are_sides_of(shape, edge, result)
  } else {
    are_sides_of(shape, result, edge)
  }

  along = i16(shape.half_width) * direction
  heading = turned(edge.heading, shape.turn * direction)
  pivot = Edge { back: edge.point(along, shape.pivot), heading }
  Edge { back: pivot.point(along, -shape.pivot), heading }
}

fn footprint_of(shape: Shape, left: Edge, right: Edge) -> Patch {
  on_both_sides(left, right, 0, 0)
    .joined(on_both_sides(left, right, 0, shape.length))
    .joined(on_both_sides(left, right, shape.shoulder.0, shape.shoulder.1))
}

fn sweep_of(kind: Kind, left: Edge, right: Edge, footprint: Patch) -> Patch {
  if kind != :recliner { return footprint }
  footprint
    .joined(on_both_sides(left, right, 0, -lean))
    .joined(on_both_sides(left, right, 0, depth + footrest - bevel))
    .joined(on_both_sides(left, right, bevel, depth + footrest))
}

fn reach_of(kind: Kind, left: Edge, right: Edge, footprint: Patch) -> Patch {
  if kind != :recliner { return footprint }
  footprint
    .joined(on_both_sides(left, right, 0, -lean))
    .joined(on_both_sides(left, right, 0, depth + footrest))
}

// The patch between a point that's measured from the left side and its twin on the right.
fn on_both_sides(left: Edge, right: Edge, inward: u8, forward: i16) -> Patch {
  Patch.at(left.point(inward, forward)).joined(Patch.at(right.point(-i16(inward), forward)))
}

// Reflects the piece in the line where 2 * x == `axis`, which swaps its sides.
pub fn Piece.mirrored(self, axis: Int) -> Piece {
  claim result.is_mirror_image_of(self, axis)

  image = Piece(@module.mirrored(), @right.reflected(axis))
  prove shape_of(image.module.kind) == shape_of(@module.kind)
  proof sides_reflect(shape_of(@module.kind), @left, @right, image.left, image.right, axis)
  proof patches_reflect(self, image, axis)
  image
}

pub spec fn Piece.is_mirror_image_of(self, other: Piece, axis: Int) -> Bool {
  @module == other.module.mirrored()
    and @left.is_reflection_of(other.right, axis)
    and @right.is_reflection_of(other.left, axis)
    and @footprint.is_reflection_of(other.footprint, axis)
    and @sweep.is_reflection_of(other.sweep, axis)
    and @reach.is_reflection_of(other.reach, axis)
}

pub fn Piece.patch(self, posture: Posture) -> Patch {
  match posture {
    :upright => @footprint
    :reclined => @reach
  }
}

pub fn Piece.is_clear_of(self, other: Piece) -> Bool { @sweep.is_clear_of(other.sweep) }

// The floor that a group of pieces spans.
pub fn extent(pieces: [Piece], posture: Posture) -> Patch {
  require not pieces.is_empty()
  claim every piece in pieces { result.holds(piece.patch(posture)) }

  // Some piece reaches each side, so a gap from a wall is to the sofa's nearest point.
  claim any piece in pieces { piece.patch(posture).x.low == result.x.low }
  claim any piece in pieces { piece.patch(posture).x.high == result.x.high }
  claim any piece in pieces { piece.patch(posture).y.low == result.y.low }
  claim any piece in pieces { piece.patch(posture).y.high == result.y.high }

  var whole = pieces[0].patch(posture)
  for piece in pieces[1..] { whole = whole.joined(piece.patch(posture)) }
  whole
}
