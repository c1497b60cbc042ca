// Draws a stage. It uses WebGL, which many more browsers have than WebGPU.
import browser
import vectors { vec3 }
import extra/space { Mat4 }
import ../rules/catalog { Cloth, Finish, Kind }
import ./mesh { Mesh }
import ./stage { Arrival, Camera, Rug, Stage, Viewpoint, light_matrix }
import ./upholstery { Vector, angle_of, on_floor }
import ./webgl { Context, Model, Program, ShadowMap, start_picture }

const place_source: Str = embed "shaders/place.vert"
const depth_source: Str = embed "shaders/depth.frag"
const cloth_source: Str = embed "shaders/cloth.frag"

// All that one picture depends on.
pub data Frame { stage: Stage, viewpoint: Viewpoint, legs: Finish, width: Int, height: Int }

pub type Renderer {
  gl: Context,
  depth: Program,
  cloth: Program,
  lamp_map: ShadowMap,
  sky_map: ShadowMap,
  disk: Model,
  // There's one for each kind, and the recliner's was made at `openness`.
  models: List<Model>,
  openness: F64,
}

pub fn Renderer.new(gl: Context) -> Renderer {
  Renderer {
    gl,
    depth: Program(gl, place_source, depth_source),
    cloth: Program(gl, place_source, cloth_source),
    lamp_map: ShadowMap(gl, 0),
    sky_map: ShadowMap(gl, 1),
    disk: Model(gl, Mesh.disk()),
    models: Kind.all.map(kind => Model(gl, Mesh.of(kind, 1.0))),
    openness: 1.0,
  }
}

pub fn Renderer.draw(edit self, frame: Frame) {
  stage = frame.stage
  if stage.openness != @openness {
    @openness = stage.openness
    @models[Int(Kind.recliner)].load(Mesh.of(:recliner, stage.openness))
  }

  toward_lamp = frame.viewpoint.toward_light()
  @cast_shadows(stage, "lamp", @lamp_map, light_matrix(stage.rug, toward_lamp))
  @cast_shadows(stage, "sky", @sky_map, light_matrix(stage.rug, vec3(0.0, 0.0, 1.0)))

  camera = Camera.on(stage.rug, frame.viewpoint, F64(frame.width) / F64(frame.height))
  start_picture(@gl, none, frame.width, frame.height)
  @cloth.start()
  @cloth.set_matrix("camera", camera.matrix)
  @cloth.set_vector("eye", camera.eye)
  @cloth.set_vector("toward_lamp", toward_lamp)
  @cloth.set_vector("leg_color", color_of(frame.legs.color))
  for arrival in stage.arrivals {
    fabric = arrival.piece.module.fabric
    @use_cloth(fabric.cloth, fabric.color)
    @draw_piece(@cloth, arrival)
  }

  @draw_rug(stage.rug)
}

// `name` is what the cloth's shader calls this light.
fn Renderer.cast_shadows(self, stage: Stage, name: Str, map: ShadowMap, light: Mat4<F64>) {
  map.start()
  @depth.start()
  @depth.set_matrix("camera", light)
  for arrival in stage.arrivals { @draw_piece(@depth, arrival) }
  @cloth.start()
  @cloth.set_matrix(name, light)
  @gl.uniform1i(@cloth.uniform("{name}_map"), map.unit)
}

fn Renderer.draw_piece(self, program: Program, arrival: Arrival) {
  edge = arrival.piece.left
  @place(program, on_floor(vec3(0.0, 0.0, arrival.height), edge), angle_of(edge), 1.0)
  @models[Int(arrival.piece.module.kind)].draw()
}

fn Renderer.draw_rug(self, rug: Rug) {
  @use_cloth(:linen, "#c9bfaf")
  @place(@cloth, rug.center, 0.0, rug.radius)
  @disk.draw()
}

fn Renderer.place(self, program: Program, origin: Vector, angle: F64, scale: F64) {
  @gl.uniform4f(program.uniform("placement"), origin.x, origin.y, origin.z, angle)
  program.set_number("scale", scale)
}

table sheen_and_grain(cloth: Cloth) -> (F64, F64) {
  :linen  => (0.04, 0.1)
  :boucle => (0.08, 0.26)
  :velvet => (0.3, 0.04)
}

fn Renderer.use_cloth(self, cloth: Cloth, color: Str) {
  (sheen, grain) = sheen_and_grain(cloth)
  @cloth.set_vector("cloth_color", color_of(color))
  @cloth.set_number("sheen", sheen)
  @cloth.set_number("grain", grain)
}

fn color_of(hex: Str) -> Vector {
  bits = hex.strip_prefix("#")?.parse_digits(16) else panic("a color is written as #rrggbb")
  vec3(F64(bits >> 16), F64((bits >> 8) & 255), F64(bits & 255)) / 255.0
}
