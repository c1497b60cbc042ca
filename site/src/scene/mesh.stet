// Turns a piece's blocks into triangles.
import math { tau }
import vectors { Axis, vec3 }
import ../rules/catalog { Kind }
import ./upholstery { Block, Vector, blocks_of, is_curved, spun }

// A cushion's piping runs where `seam` passes through zero.
pub data Vertex { position: Vector, normal: Vector, is_leg: Bool, seam: F64 }

pub data Mesh { vertices: List<Vertex> = [], indices: List<u16> = [] }

const axes: [Vector; 3] = [vec3(1.0, 0.0, 0.0), vec3(0.0, 1.0, 0.0), vec3(0.0, 0.0, 1.0)]

pub fn Mesh.of(kind: Kind, openness: F64) -> Mesh {
  var mesh = Mesh {}
  for block in blocks_of(kind, openness) {
    for axis in 0..3 {
      for side in [-1.0, 1.0] { mesh.add_face(block, kind, axis, side) }
    }
  }

  mesh
}

// A flat disk whose radius is 1.
pub fn Mesh.disk() -> Mesh {
  sides: u16 = 96
  var mesh = Mesh {}
  for side in 0..sides {
    position = spun(axes[0], F64(side) * tau / F64(sides))
    mesh.vertices.push(Vertex { position, normal: axes[2], is_leg: false, seam: 1.0 })
    if side >= 2 { mesh.indices.extend([0, side - 1, side]) }
  }

  mesh
}

// Adds a grid that covers one of the six faces of the block's box.
fn Mesh.add_face(edit self, block: Block, kind: Kind, axis: Axis, side: F64) {
  (across, down) = ((axis + 1) % 3, (axis + 2) % 3)
  (columns, rows) = (grid_lines(block, kind, across), grid_lines(block, kind, down))
  middle = axes[axis] * (side * block.half.component(axis))
  for row, y in rows {
    for column, x in columns {
      if row > 0 and column > 0 { @add_quad(@vertices.size, @vertices.size - columns.size) }
      point = middle + axes[across] * x + axes[down] * y
      @vertices.push(vertex_at(block, kind, point, axes[across] * side, axes[down]))
    }
  }
}

fn Mesh.add_quad(edit self, corner: Int, above: Int) {
  for index in [corner, above, above - 1, corner, above - 1, corner - 1] {
    @indices.push(u16(index))
  }
}

// The lines are close together at the rounded edges. A flat face needs none between them.
fn grid_lines(block: Block, kind: Kind, axis: Axis) -> List<F64> {
  half = block.half.component(axis)
  core = half - block.radius
  is_bowed = block.role == :cushion or (block.role == :frame and axis == 0 and is_curved(kind))
  steps = if is_bowed and core > 10.0 { 6 } else { 1 }
  rounding: List<F64> = [core + 0.41 * block.radius, half]
  rounding.map(line => -line).reversed()
    + List.filled_by(steps + 1, step => core * (2.0 * F64(step) / F64(steps) - 1.0))
    + rounding
}

// The normal comes from two nearby points, so that it follows every bulge and bend.
fn vertex_at(block: Block, kind: Kind, point: Vector, across: Vector, down: Vector) -> Vertex {
  position = block.place(softened(block, point), kind)
  beside = block.place(softened(block, point + across * 0.01), kind) - position
  below = block.place(softened(block, point + down * 0.01), kind) - position
  facing = (point - core_point(block, point)).normalize_or_zero().component(thinnest_axis(block))
  Vertex {
    position,
    normal: beside.cross(below).normalize_or_zero(),
    is_leg: block.role == :leg,
    seam: if block.role == :cushion { facing.abs() - 0.7 } else { 1.0 },
  }
}

fn core_point(block: Block, point: Vector) -> Vector {
  core = block.half - vec3(block.radius, block.radius, block.radius)
  point.min(core).max(core * -1.0)
}

fn thinnest_axis(block: Block) -> Axis {
  if block.half.y < block.half.z { 1 } else { 2 }
}

// Pulls a point of the block's box in to its rounded surface. A cushion also gets thinner toward
// its edges, which makes it look plump without letting it out of its box.
fn softened(block: Block, point: Vector) -> Vector {
  inner = core_point(block, point)
  rounded = inner + (point - inner).normalize_or_zero() * block.radius
  if block.role != :cushion { return rounded }
  thin = thinnest_axis(block)
  fullness = rounded.over(block.half).map(part => 1.0 - part * part)
  sag = 0.3 * (1.0 - fullness.x * fullness.component(3 - thin))
  rounded - axes[thin] * (rounded.component(thin) * sag)
}
