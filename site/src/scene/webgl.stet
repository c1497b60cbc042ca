// The few parts of WebGL that the renderer needs.
import browser
import extra/space { Mat4 }
import ./mesh { Mesh }
import ./upholstery { Vector }

pub type Context = WebGL2RenderingContext

pub type Program { gl: Context, linked: WebGLProgram }

pub fn Program.new(gl: Context, vertex_source: Str, fragment_source: Str) -> Program {
  linked = gl.create_program()
  for (stage, source) in [
    (gl.vertex_shader, vertex_source),
    (gl.fragment_shader, fragment_source),
  ] {
    // There's no shader only if the context has been lost, and then nothing is drawn anyway.
    shader = gl.create_shader(stage) else continue
    gl.shader_source(shader, source)
    gl.compile_shader(shader)
    gl.attach_shader(linked, shader)
  }

  gl.link_program(linked)
  Program { gl, linked }
}

pub fn Program.start(self) { @gl.use_program(@linked) }

pub fn Program.uniform(self, name: Str) -> WebGLUniformLocation? {
  @gl.get_uniform_location(@linked, name)
}

pub fn Program.set_number(self, name: Str, number: F64) { @gl.uniform1f(@uniform(name), number) }

pub fn Program.set_vector(self, name: Str, value: Vector) {
  @gl.uniform3f(@uniform(name), value.x, value.y, value.z)
}

pub fn Program.set_matrix(self, name: Str, matrix: Mat4<F64>) {
  @gl.uniform_matrix4fv(@uniform(name), false, matrix.columns.flat_map(column => column.list()))
}

// A mesh that's on the GPU.
pub type Model { gl: Context, vertices: WebGLBuffer, indices: WebGLBuffer, index_count: Int = 0 }

pub fn Model.new(gl: Context, mesh: Mesh) -> Model {
  var model = Model { gl, vertices: gl.create_buffer(), indices: gl.create_buffer() }
  model.load(mesh)
  model
}

pub fn Model.load(edit self, mesh: Mesh) {
  var numbers = List<F32>()
  for vertex in mesh.vertices {
    (at, normal, leg) = (vertex.position, vertex.normal, F64(Int(vertex.is_leg)))
    for number in [at.x, at.y, at.z, vertex.seam, normal.x, normal.y, normal.z, leg] {
      numbers.push(F32(number))
    }
  }

  @bind()
  @gl.buffer_data(@gl.array_buffer, Float32Array(numbers), @gl.static_draw)
  @gl.buffer_data(@gl.element_array_buffer, Uint16Array(mesh.indices), @gl.static_draw)
  @index_count = mesh.indices.size
}

fn Model.bind(self) {
  @gl.bind_buffer(@gl.array_buffer, @vertices)
  @gl.bind_buffer(@gl.element_array_buffer, @indices)
}

pub fn Model.draw(self) {
  @bind()

  // A vertex is two attributes of four floats, which are 16 bytes each.
  for attribute in 0..2 {
    @gl.enable_vertex_attrib_array(attribute)
    @gl.vertex_attrib_pointer(attribute, 4, @gl.float, false, 32, 16 * attribute)
  }

  @gl.draw_elements(@gl.triangles, @index_count, @gl.unsigned_short, 0)
}

const map_size = 1024

// The depths that a light sees. They stay bound to the texture unit `unit`.
pub type ShadowMap { gl: Context, target: WebGLFramebuffer, pub readonly unit: Int }

pub fn ShadowMap.new(gl: Context, unit: Int) -> ShadowMap {
  (texture, target) = (gl.create_texture(), gl.create_framebuffer())
  gl.active_texture(gl.texture0 + unit)
  gl.bind_texture(gl.texture_2d, texture)
  gl.tex_storage_2d(gl.texture_2d, 1, gl.depth_component24, map_size, map_size)
  gl.tex_parameteri(gl.texture_2d, gl.texture_min_filter, gl.linear)
  gl.tex_parameteri(gl.texture_2d, gl.texture_compare_mode, gl.compare_ref_to_texture)
  gl.bind_framebuffer(gl.framebuffer, target)
  gl.framebuffer_texture_2d(gl.framebuffer, gl.depth_attachment, gl.texture_2d, texture, 0)
  ShadowMap { gl, target, unit }
}

pub fn ShadowMap.start(self) { start_picture(@gl, @target, map_size, map_size) }

// Clears the target, or the canvas if that's none, and sends what's drawn next there.
pub fn start_picture(gl: Context, target: WebGLFramebuffer?, width: Int, height: Int) {
  gl.bind_framebuffer(gl.framebuffer, target)
  gl.viewport(0, 0, width, height)
  gl.enable(gl.depth_test)
  gl.clear(gl.color_buffer_bit | gl.depth_buffer_bit)
}
