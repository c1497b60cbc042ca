// What the turning view shows at one moment, and how it eases toward the design.
import vectors { vec3 }
import extra/space { Mat4 }
import ../rules/floor { to_cm }
import ../rules/piece { Piece, Posture, extent }
import ./upholstery { Vector, blocks_of, on_floor, spun }

// The round rug that the sofa stands on, which is what the camera keeps in view.
pub data Rug { center: Vector, radius: F64 }

pub fn Rug.under(pieces: [Piece]) -> Rug {
  floor = extent(pieces, :reclined)
  center = vec3(to_cm(floor.x.low + floor.x.high), to_cm(floor.y.low + floor.y.high), 0.0) / 2.0
  var farthest = 110.0
  for piece in pieces {
    kind = piece.module.kind
    for point in blocks_of(kind, 1.0).flat_map(block => block.outline(kind)) {
      farthest = max(farthest, (on_floor(point, piece.left) - center).xy().length())
    }
  }

  Rug { center, radius: farthest + 8.0 }
}

// A new piece is lowered into its place, from `height` centimeters above it.
pub data Arrival { piece: Piece, height: F64 }

pub data Stage { rug: Rug, arrivals: List<Arrival>, openness: F64 }

pub fn Stage.at_rest(pieces: [Piece], posture: Posture) -> Stage {
  Stage {
    rug: Rug.under(pieces),
    arrivals: pieces.map(piece => Arrival { piece, height: 0.0 }),
    openness: if posture == :reclined { 1.0 } else { 0.0 },
  }
}

pub fn Stage.toward(self, goal: Stage, seconds: F64) -> Stage {
  kept = (-8.0 * seconds).exp()
  offset = (@rug.center - goal.rug.center).map(part => eased(part, 0.0, kept))
  Stage {
    rug: Rug {
      center: goal.rug.center + offset,
      radius: eased(@rug.radius, goal.rug.radius, kept),
    },
    arrivals: goal.arrivals.map(arrival => Arrival {
      ..arrival,
      height: eased(@height_of(arrival.piece), 0.0, kept),
    }),
    openness: goal.openness.clamp(@openness - 1.5 * seconds, @openness + 1.5 * seconds),
  }
}

// A piece that has only had its cover changed isn't new.
fn Stage.height_of(self, piece: Piece) -> F64 {
  same = @arrivals.first_where(
    it => it.piece.left == piece.left and it.piece.module.kind == piece.module.kind
  )
  same?.height else 60.0
}

// It ends exactly at the goal, so that a stage that has settled needn't be drawn again.
fn eased(length: F64, goal: F64, kept: F64) -> F64 {
  if (length - goal).abs() < 0.1 { goal } else { goal + (length - goal) * kept }
}

// Where the viewer stands, in radians round from the front and up from the floor.
pub data Viewpoint { bearing: F64 = 0.3, elevation: F64 = 0.45 }

pub fn Viewpoint.moved(self, around: F64, up: F64) -> Viewpoint {
  Viewpoint { bearing: @bearing + around, elevation: (@elevation + up).clamp(0.1, 1.3) }
}

// The light goes round with the viewer, so it's the sofa that seems to turn.
pub fn Viewpoint.toward_light(self) -> Vector {
  spun(vec3(-0.5, 0.35, 0.8), @bearing).normalize_or_zero()
}

const field_of_view = 0.45

pub data Camera { eye: Vector, matrix: Mat4<F64> }

// Stands far enough back to see the whole sofa from any bearing. `aspect` is width over height.
pub fn Camera.on(rug: Rug, viewpoint: Viewpoint, aspect: F64) -> Camera {
  (rise, run, slope) =
    (viewpoint.elevation.sin(), viewpoint.elevation.cos(), (field_of_view / 2.0).tan())
  for_width = rug.radius / (slope * aspect).atan().sin()
  for_height = (rug.radius * rise + 32.0) / slope + rug.radius * run
  target = rug.center + vec3(0.0, 0.0, 22.0)
  eye = target + spun(vec3(0.0, run, rise), viewpoint.bearing) * max(for_width, for_height)
  lens = Mat4.perspective(field_of_view, aspect, 50.0, 20_000.0)
  Camera { eye, matrix: lens.times(looking(eye, target, vec3(0.0, 0.0, 1.0))) }
}

// The view from a distant light, for finding what's in its shadow.
pub fn light_matrix(rug: Rug, toward_light: Vector) -> Mat4<F64> {
  size = rug.radius + 100.0
  lens = Mat4.orthographic(-size, size, -size, size, 0.0, 2.0 * size)
  lens.times(looking(rug.center + toward_light * size, rug.center, vec3(1.0, 0.0, 0.0)))
}

// The matrices take points whose y is up, so whatever uses one has to swap y and z.
fn looking(from: Vector, at: Vector, up: Vector) -> Mat4<F64> {
  Mat4.look_at(y_up(from), y_up(at), y_up(up)) else panic("nothing looks along its own up")
}

fn y_up(point: Vector) -> Vector { vec3(point.x, point.z, point.y) }
