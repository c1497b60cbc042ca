// The picture from above: the sofa by itself, or in Room, the sofa in its room.
import browser
import ../rules/piece { extent }
import ../studio
import ../studio/previewing
import ./framing { Framing, sheet_height, sheet_width }
import ./length_field { enter_typing_at_a_press }
import ./room_plan { RoomSheet }
import ./sofa_plan { SofaPlan }

pub view Plan() {
  live pieces = previewing.preview?.pieces else studio.shown
  live is_in_room = studio.topic == :room

  <section
    class="plan"
    class.apart={studio.halves is not none}
    class.in-room={@is_in_room}
    aria-label="From above"
    on.mount={enter_typing_at_a_press(element)}
  >
    <h2>"From above"</h2>
    if @is_in_room {
      <RoomSheet pieces={@pieces}/>
    } else {
      <svg viewBox="0 0 {sheet_width} {sheet_height}" role="img" aria-label="The sofa from above">
        <SofaPlan
          pieces={@pieces}
          framing={Framing.around(extent(@pieces, :reclined))}
          purpose={:editing}
        />
      </svg>
    }
    <Caption/>
  </section>
}

view Caption() {
  if previewing.preview?.refusal() is some(reason) {
    <p class="caption danger">{reason}</p>
  } else if previewing.preview is not none {
    <p class="caption muted">"This is a preview."</p>
  } else if not studio.sofa.is_finished() {
    <p class="caption warning">"A striped side is unfinished, and needs an arm or a panel."</p>
  } else if studio.topic == :room {
    <p class="caption muted">"Drag the sofa, or pick a piece to change it."</p>
  } else if studio.halves is none {
    <p class="caption muted">"Pick a piece to change, cover or remove it."</p>
  }
}
