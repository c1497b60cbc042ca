// Trying the sofa in a room.
import icons { Icon }
import storage
import ../rules/room { RoomSize }
import ../studio

live saved = storage.slot("room", RoomSize {})

pub live chosen_room = @saved.value

pub view RoomPanel() {
  <div class="halves">
    <div>
      <h2>"Your room"</h2>
      <div class="row">
        <label>
          "Width in cm"
          <input
            inputmode="numeric"
            value={@chosen_room.width}
            on.change={@saved.change(room => room.width = value)}
          />
        </label>
        <label>
          "Depth in cm"
          <input
            inputmode="numeric"
            value={@chosen_room.depth}
            on.change={@saved.change(room => room.depth = value)}
          />
        </label>
        <button on.click={studio.apply(:turn(-1))}>
          <Icon name={icons.rotate_ccw}/>"Turn left"
        </button>
        <button on.click={studio.apply(:turn(1))}>
          <Icon name={icons.rotate_cw}/>"Turn right"
        </button>
      </div>
      <p class="hint">
        "Enter whole numbers, from 100 to 3000 cm. The sofa is measured with its recliners open, and turns 45° at a time."
      </p>
    </div>
    <Verdict/>
  </div>
}

view Verdict() {
  (across, deep) = @chosen_room.spare(studio.sofa.pieces)

  <div class="verdict" role="status">
    if across >= 0 and deep >= 0 {
      <h2 class="success">"It fits."</h2>
    } else {
      <h2 class="danger">"It doesn't fit."</h2>
    }
    <p>{describe(across, "across", "wide")}</p>
    <p>{describe(deep, "from front to back", "deep")}</p>
  </div>
}

fn describe(spare: Int, direction: Str, adjective: Str) -> Text {
  if spare < 0 {
    "It's {-spare} cm too {adjective}."
  } else {
    "There's {spare} cm to spare {direction}."
  }
}
