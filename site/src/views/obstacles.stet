// Adding, changing and removing a room's doors and fixtures.
//
// A new obstacle is in the back left corner, and its size comes before its position. So filling in
// its fields from left to right never takes it through a wall on the way to where it belongs.
import icons { Icon }
import widgets/menus
import ../rules/obstacle { Fixture, Obstacle, Wall, door_depth, letter }
import ../studio/furnishing
import ./length_field { LengthField }

pub view Obstacles() {
  <section class="obstacles" aria-label="Obstacles" tabindex="-1">
    <header>
      <h2>"Obstacles"</h2>
      <menus.Menu class="small">
        view label() { <Icon name={icons.plus}/> "Add an obstacle" }
        <menus.MenuItem on.click={add(:door(:left, 0, 80))}>"Door"</menus.MenuItem>
        for kind in Fixture.all {
          <menus.MenuItem on.click={add(:fixture(kind, 0, 0, kind.width, kind.depth))}>
            {kind.label}
          </menus.MenuItem>
        }
      </menus.Menu>
    </header>
    <ol>
      for at, obstacle in furnishing.room.obstacles key at {
        <ObstacleRow at={at} obstacle={obstacle}/>
      }
    </ol>
    <p class="hint">"Lengths are in cm. A door takes {door_depth} cm of floor in front of it."</p>
  </section>
}

fn add(obstacle: Obstacle) {
  furnishing.add_obstacle(obstacle)
  Window.scroll_into_view("obstacle-{furnishing.room.obstacles.size - 1}")
}

view ObstacleRow(at: Int, obstacle: Obstacle) {
  <li id="obstacle-{at}">
    <strong class="letter">"{letter(at)}"</strong>
    <DoorFields at={at} obstacle={obstacle} on.alter={furnishing.change_obstacle(at, value)}/>
    <FixtureFields at={at} obstacle={obstacle} on.alter={furnishing.change_obstacle(at, value)}/>
    <button
      class="ghost icon small"
      aria-label="Remove {obstacle.name(at)}"
      on.click={furnishing.remove_obstacle(at)}
    >
      <Icon name={icons.x}/>
    </button>
  </li>
}

view DoorFields(at: Int, obstacle: Obstacle, on.alter: Obstacle) {
  :door(wall, along, width) = obstacle else return
  (name, size) = (obstacle.name(at), furnishing.room.size)
  (measure, length) = if wall is :left | :right {
    (Measure.from_back, size.depth)
  } else {
    (Measure.from_left, size.width)
  }

  <label>
    "Door in"
    <select
      aria-label="Wall of {name}"
      value={wall}
      on.change={on.alter(:door(value, along, width))}
    >
      for choice in Wall.all { <option value={choice.name}>{choice.label}</option> }
    </select>
  </label>
  <MeasureField
    name={name}
    measure={:width}
    cm={width}
    most={length - along}
    on.enter={on.alter(:door(wall, along, value))}
  />
  <MeasureField
    name={name}
    measure={measure}
    cm={along}
    most={length - width}
    on.enter={on.alter(:door(wall, value, width))}
  />
}

view FixtureFields(at: Int, obstacle: Obstacle, on.alter: Obstacle) {
  :fixture(kind, left, back, width, depth) = obstacle else return
  (name, size) = (obstacle.name(at), furnishing.room.size)

  <label>
    "Fixture"
    <select
      aria-label="Kind of fixture {letter(at)}"
      value={kind}
      on.change={on.alter(:fixture(value, left, back, width, depth))}
    >
      for choice in Fixture.all { <option value={choice.name}>{choice.label}</option> }
    </select>
  </label>
  <MeasureField
    name={name}
    measure={:width}
    cm={width}
    most={size.width - left}
    on.enter={on.alter(:fixture(kind, left, back, value, depth))}
  />
  <MeasureField
    name={name}
    measure={:depth}
    cm={depth}
    most={size.depth - back}
    on.enter={on.alter(:fixture(kind, left, back, width, value))}
  />
  <MeasureField
    name={name}
    measure={:from_left}
    cm={left}
    most={size.width - width}
    on.enter={on.alter(:fixture(kind, value, back, width, depth))}
  />
  <MeasureField
    name={name}
    measure={:from_back}
    cm={back}
    most={size.depth - depth}
    on.enter={on.alter(:fixture(kind, left, value, width, depth))}
  />
}

table Measure | label: Str  | noun: Str                     | least: Int {
  width       | "Width"     | "width"                       | 1
  depth       | "Depth"     | "depth"                       | 1
  from_left   | "From left" | "distance from the left wall" | 0
  from_back   | "From back" | "distance from the back wall" | 0
}

view MeasureField(name: Text, measure: Measure, cm: Int, most: Int, on.enter: Int) {
  <LengthField
    label={measure.label}
    aria-label="{measure.label}, {name}"
    subject="For {name} to be inside the walls, its {measure.noun}"
    cm={cm}
    least={measure.least}
    most={most}
    on.enter={on.enter(value)}
  />
}
