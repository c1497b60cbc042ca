// The turning view.
import browser
import ../scene/renderer { Frame, Renderer }
import ../scene/stage { Stage, Viewpoint }
import ../scene/webgl { Context }
import ../studio

// Most tests do without WebGL, so that they can run in the simulated browser.
pub port Graphics {
  has_webgl() -> Bool
}

pub data BrowserGraphics {}

pub BrowserGraphics is Graphics {
  fn has_webgl(self) -> Bool { window.supports("WebGL2RenderingContext") }
}

const radians_per_second = 0.16
const radians_per_pixel = 0.008

var viewpoint = Viewpoint {}
var is_turning = true
var can_draw = true

// The pointer that's dragging the view, if one is.
var dragged_by: Int? = none

live goal = Stage.at_rest(studio.shown, studio.posture)

pub view Turntable() {
  <section class="turntable" aria-label="Turning view">
    <h2>"Turning view"</h2>
    if @can_draw {
      <canvas
        role="img"
        tabindex="0"
        aria-label="The sofa in three dimensions. Drag it, or use the arrow keys, to look around."
        on.mount={show(element)}
        on.pointerdown={if event.button == 0 { @dragged_by = event.id }}
        on.pointermove={if @dragged_by == event.id { look_around(event.dx, event.dy) }}
        on.pointerup={@dragged_by = none}
        on.pointercancel={@dragged_by = none}
        on.keydown.left.prevent={look_around(-25.0, 0.0)}
        on.keydown.right.prevent={look_around(25.0, 0.0)}
        on.keydown.up.prevent={look_around(0.0, -15.0)}
        on.keydown.down.prevent={look_around(0.0, 15.0)}
      ></canvas>
    } else {
      <p class="muted">"The turning view needs WebGL, which this browser doesn't offer."</p>
    }
    <div class="switches">
      <label>
        <input
          type="checkbox"
          role="switch"
          checked={studio.posture == :reclined}
          on.change={studio.set_reclined(checked)}
        />
        "Recliners open"
      </label>
      if @can_draw {
        <label>
          <input type="checkbox" role="switch" checked={edit @is_turning}/>"Keep turning"
        </label>
      }
    </div>
  </section>
}

fn look_around(across: F64, down: F64) {
  @is_turning = false
  @viewpoint = @viewpoint.moved(across * radians_per_pixel, down * radians_per_pixel)
}

fn show(canvas: HTMLCanvasElement) {
  found = if Graphics.has_webgl() {
    canvas.get_context("webgl2", preserve_drawing_buffer: true)
  } else {
    none
  }

  @can_draw = found is not none
  gl = found else return
  is_calm = Window.matches_media("(prefers-reduced-motion: reduce)")
  @is_turning = not is_calm

  // A browser may take its GPU away, and gives it back only if this event is prevented.
  canvas.on_webglcontextlost(lost => lost.prevent_default())
  canvas.on_webglcontextrestored(_ => animate(canvas, gl, is_calm))
  animate(canvas, gl, is_calm)
}

// Draws each frame that differs from the last, until the context is lost. A hidden tab has no
// frames, so this may still be running when the context is restored.
action animate(canvas: HTMLCanvasElement, gl: Context, is_calm: Bool) {
  restart if running

  var renderer = Renderer(gl), stage = copy @goal, drawn: Frame? = none
  var last_time = await Window.next_frame()
  while not gl.is_context_lost() {
    size_to_screen(canvas)
    frame = Frame {
      stage,
      viewpoint: @viewpoint,
      legs: studio.current.legs,
      width: canvas.width,
      height: canvas.height,
    }

    if drawn != frame { renderer.draw(frame) }
    drawn = frame

    now = await Window.next_frame()
    seconds = min(now - last_time, 250.0) / 1000.0
    last_time = now
    stage = if is_calm { @goal } else { stage.toward(@goal, seconds) }
    if @is_turning {
      @viewpoint = @viewpoint.moved(-radians_per_second * seconds, 0.0)
    }
  }
}

// Setting a canvas's size wipes it, even if the size is the same.
fn size_to_screen(canvas: HTMLCanvasElement) {
  ratio = min(window.device_pixel_ratio, 2.0)
  width = (F64(canvas.client_width) * ratio).to_int_clamped(1, 4096)
  height = (F64(canvas.client_height) * ratio).to_int_clamped(1, 4096)
  if canvas.width != width { canvas.width = width }
  if canvas.height != height { canvas.height = height }
}
