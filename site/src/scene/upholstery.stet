// What each piece looks like, as rounded blocks. The plan and the turning view both draw these.
//
// Points are in centimeters from the piece's back left corner: x along the chain, y toward the
// front, and z up. A wedge is described as if it were straight, and then bent.
import math { tau }
import vectors { vec2, vec3 }
import ../rules/catalog { Kind }
import ../rules/floor { Edge, to_cm }
import ../rules/piece { shape_of }

pub type Vector = vectors.Vec3<F64>

pub type Role = leg | frame | cushion

// `half` is half its size each way. It leans back by `tilt`, and is then turned by `spin`.
pub data Block {
  role: Role,
  center: Vector,
  half: Vector,
  radius: F64,
  tilt: F64 = 0.0,
  spin: F64 = 0.0,
}

const depth = F64(piece.depth)
const leg_height = 13.0
const back_thickness = 17.0

// `openness` is 0 for a closed recliner and 1 for an open one. Seen from above, each block covers
// those before it.
pub fn blocks_of(kind: Kind, openness: F64) -> List<Block> {
  (width, length) = (width_of(kind), F64(shape_of(kind).length))
  upholstered: List<Block> = match kind {
    :seat | :wedge | :outward_wedge | :lounger => seat(width, length) + backrest(width)
    :corner => corner()
    :recliner => footrest(width, openness) + seat(width, length) + reclining_back(width, openness)
    :left_arm | :right_arm => [block(:frame, (0.0, width), (0.0, depth), (leg_height, 62.0), 8.0)]
    :left_panel | :right_panel => [
      block(:frame, (0.0, width), (0.0, depth), (leg_height, 40.0), 2.5),
      block(:frame, (0.0, width), (0.0, back_thickness), (leg_height, 71.0), 2.5),
    ]
  }

  leg_places(kind, width, length).map(((x, y)) => leg(x, y)) + upholstered
}

// A wedge's width is measured along the arc through its middle.
pub fn width_of(kind: Kind) -> F64 {
  shape = shape_of(kind)
  if kind == :corner { return depth }
  if is_curved(kind) {
    (F64(shape.pivot) - depth / 2.0).abs() * tau / 8.0
  } else {
    F64(shape.half_width) * 2.0
  }
}

pub fn is_curved(kind: Kind) -> Bool { kind is :wedge | :outward_wedge }

fn block(role: Role, x: (F64, F64), y: (F64, F64), z: (F64, F64), radius: F64) -> Block {
  (low, high) = (vec3(x.0, y.0, z.0), vec3(x.1, y.1, z.1))
  Block { role, center: (low + high) / 2.0, half: (high - low) / 2.0, radius }
}

fn base(width: F64, length: F64) -> Block {
  block(:frame, (0.0, width), (0.0, length), (leg_height, 30.0), 2.5)
}

fn seat_cushion(width: F64, length: F64) -> Block {
  block(:cushion, (0.0, width), (back_thickness, length), (28.0, 47.0), 6.0)
}

fn seat(width: F64, length: F64) -> List<Block> {
  [base(width, length - 2.0), seat_cushion(width, length)]
}

fn back_frame(width: F64) -> Block {
  block(:frame, (0.0, width), (0.0, back_thickness), (26.0, 71.0), 4.0)
}

fn pillow(width: F64) -> Block {
  Block { ..block(:cushion, (1.0, width - 1.0), (15.0, 37.0), (44.0, 86.0), 8.0), tilt: 0.2 }
}

fn backrest(width: F64) -> List<Block> { [back_frame(width), pillow(width)] }

fn corner() -> List<Block> {
  inner = depth - back_thickness
  side_frame = block(:frame, (inner, depth), (0.0, depth), (26.0, 71.0), 4.0)
  side_pillow = Block { ..pillow(62.0), center: vec3(70.0, 65.0, 65.0), spin: tau / 4.0 }
  [
    base(depth, depth),
    seat_cushion(inner, depth),
    side_frame,
    back_frame(depth),
    side_pillow,
    pillow(inner),
  ]
}

fn reclining_back(width: F64, openness: F64) -> List<Block> {
  (hinge, angle) = (vec3(0.0, back_thickness, 32.0), 0.62 * openness)
  headrest = Block {
    ..block(:cushion, (9.0, width - 9.0), (12.0, 28.0), (82.0, 99.0), 7.0),
    tilt: 0.05,
  }

  (backrest(width) + [headrest]).map(part => Block {
    ..part,
    center: hinge + tilted(part.center - hinge, angle),
    tilt: part.tilt + angle,
  })
}

// Two pads swing out from the front of the base, on a pair of rails.
fn footrest(width: F64, openness: F64) -> List<Block> {
  rails = [18.0, width - 18.0].map(
    x => block(:leg, (x - 1.0, x + 1.0), (60.0, 88.0 + 52.0 * openness), (32.0, 35.0), 0.8)
  )
  pads = [111.0, 141.0].map(y => Block {
    role: :cushion,
    center: vec3(width / 2.0, 90.5, 21.0).mix(vec3(width / 2.0, y, 39.5), openness),
    half: vec3(width / 2.0 - 4.0, 7.5 + 7.0 * openness, 5.0),
    radius: 4.0,
    tilt: (openness - 1.0) * tau / 4.0,
  })

  rails + pads
}

fn leg_places(kind: Kind, width: F64, length: F64) -> List<(F64, F64)> {
  (left, middle, right) = (9.0, width / 2.0, width - 9.0)
  (back, front) = (9.0, length - 11.0)
  corners: List<(F64, F64)> = [(left, back), (right, back), (left, front), (right, front)]
  match kind {
    :seat | :corner | :recliner => corners
    :wedge => corners + [(middle, back)]
    :outward_wedge => corners + [(middle, front)]
    :lounger => corners + [(left, length / 2.0), (right, length / 2.0)]
    :left_arm | :right_arm => [(middle, back), (middle, front)]
    :left_panel | :right_panel => []
  }
}

fn leg(x: F64, y: F64) -> Block {
  block(:leg, (x - 2.2, x + 2.2), (y - 2.2, y + 2.2), (0.0, leg_height + 2.0), 1.8)
}

fn tilted(point: Vector, angle: F64) -> Vector {
  side = vec2(point.y, point.z).rotate(vec2(angle.cos(), angle.sin()))
  vec3(point.x, side.x, side.y)
}

pub fn spun(point: Vector, angle: F64) -> Vector {
  Vector.of(point.xy().rotate(vec2(angle.cos(), angle.sin())), point.z)
}

// Where a point that's measured from the block's center ends up in a piece of this kind.
pub fn Block.place(self, point: Vector, kind: Kind) -> Vector {
  bent(@center + spun(tilted(point, @tilt), @spin), kind)
}

pub fn bent(point: Vector, kind: Kind) -> Vector {
  if not is_curved(kind) { return point }
  pivot = F64(shape_of(kind).pivot)
  vec3(0.0, pivot, 0.0) + spun(vec3(0.0, point.y - pivot, point.z), point.x / (pivot - depth / 2.0))
}

pub fn angle_of(edge: Edge) -> F64 { F64(edge.heading) * tau / 8.0 }

// Where a point that's measured from an edge is on the floor.
pub fn on_floor(point: Vector, edge: Edge) -> Vector {
  vec3(to_cm(edge.back.x), to_cm(edge.back.y), 0.0) + spun(point, angle_of(edge))
}

// The block's outline from above, as points that go round it clockwise.
pub fn Block.outline(self, kind: Kind) -> List<Vector> {
  core = @half - vec3(@radius, @radius, @radius)
  core_depth = core.y * @tilt.cos().abs() + core.z * @tilt.sin().abs()
  var back_half = List<Vector>()
  for step in 0..4 {
    back_half.push(
      vec3(-core.x, -core_depth, 0.0) + spun(vec3(-@radius, 0.0, 0.0), F64(step) * tau / 16.0)
    )
  }

  steps = if is_curved(kind) { 8 } else { 1 }
  for step in 0..steps {
    back_half.push(vec3(core.x * (2.0 * F64(step) / F64(steps) - 1.0), -core_depth - @radius, 0.0))
  }

  for step in 0..=4 {
    back_half.push(
      vec3(core.x, -core_depth, 0.0) + spun(vec3(0.0, -@radius, 0.0), F64(step) * tau / 16.0)
    )
  }

  flat = Block { ..self, tilt: 0.0 }
  (back_half + back_half.map(point => point * -1.0)).map(point => flat.place(point, kind))
}
