// Trying the sofa in a room.
import icons { Icon }
import ../rules/place { Across, Deep, Place }
import ../rules/room { RoomSize, longest_wall, shortest_wall }
import ../studio
import ../studio/furnishing
import ./finder { Finder }
import ./length_field { LengthField }
import ./obstacles { Obstacles }
import ./verdict { Verdict }

pub view RoomPanel() {
  <div class="fitting">
    <div>
      <h2>"Your room"</h2>
      <SizeFields size={furnishing.room.size}/>
      <p class="hint">"The back wall is at the top of the plan."</p>
    </div>
    <div>
      <h2>"The sofa's place"</h2>
      <PlaceFields place={furnishing.room.place}/>
      <div class="fields">
        <button on.click={studio.apply(:turn(-1))}>
          <Icon name={icons.rotate_ccw}/>"Turn left"
        </button>
        <button on.click={studio.apply(:turn(1))}>
          <Icon name={icons.rotate_cw}/>"Turn right"
        </button>
      </div>
      <p class="hint">"Gaps are measured with recliners open."</p>
    </div>
    <Obstacles/>
    <div class="judging">
      <Finder/>
      <Verdict/>
    </div>
  </div>
}

view SizeFields(size: RoomSize) {
  <div class="fields">
    <LengthField
      label="Width in cm"
      subject="The room's width"
      cm={size.width}
      least={shortest_wall}
      most={longest_wall}
      on.enter={furnishing.resize_room(RoomSize { ..size, width: value })}
    />
    <LengthField
      label="Depth in cm"
      subject="The room's depth"
      cm={size.depth}
      least={shortest_wall}
      most={longest_wall}
      on.enter={furnishing.resize_room(RoomSize { ..size, depth: value })}
    />
  </div>
}

view PlaceFields(place: Place) {
  <div class="fields">
    <label>
      "Side to side"
      <select value={place.across} on.change={furnishing.move_sofa(place.with_across(value))}>
        for across in Across.all { <option value={across.name}>{across.label}</option> }
      </select>
    </label>
    if place.across != :centered {
      <LengthField
        label="Gap in cm"
        aria-label="Gap in cm from the {place.across.name} wall"
        subject="The gap from the {place.across.name} wall"
        cm={place.side_gap}
        least={0}
        most={longest_wall}
        on.enter={furnishing.move_sofa(Place { ..place, side_gap: value })}
      />
    }
  </div>
  <div class="fields">
    <label>
      "Back to front"
      <select value={place.deep} on.change={furnishing.move_sofa(Place { ..place, deep: value })}>
        for deep in Deep.all { <option value={deep.name}>{deep.label}</option> }
      </select>
    </label>
    <LengthField
      label="Gap in cm"
      aria-label="Gap in cm from the {place.deep.name} wall"
      subject="The gap from the {place.deep.name} wall"
      cm={place.deep_gap}
      least={0}
      most={longest_wall}
      on.enter={furnishing.move_sofa(Place { ..place, deep_gap: value })}
    />
  </div>
}
