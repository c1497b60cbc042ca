// How prices, sizes, lists of pieces, places and clashes are written.
import ../rules/fit { Barrier, Clash }
import ../rules/floor { Patch }
import ../rules/piece { Piece, extent }
import ../rules/place { Place }
import ../rules/room { Room }
import ../rules/sofa { seat_number }

pub fn dollars(amount: Int) -> Text { "${amount.with_commas()}" }

pub fn names_text(pieces: [Piece]) -> Text {
  pieces.map(piece => "{piece.module.kind.label}").join(", ")
}

pub fn size_text(pieces: [Piece]) -> Text {
  upright = width_by_depth(extent(pieces, :upright))
  reclined = width_by_depth(extent(pieces, :reclined))
  if reclined == upright { upright } else { "{upright}, or {reclined} reclined" }
}

fn width_by_depth(floor: Patch) -> Text { "{floor.x.whole_cm()} × {floor.y.whole_cm()} cm" }

pub fn place_text(place: Place) -> Text {
  across = if place.across == :centered {
    "centered between the side walls"
  } else {
    "{place.side_gap} cm from the {place.across.name} wall"
  }

  "{across} and {place.deep_gap} cm from the {place.deep.name} wall"
}

// One for each piece that clashes, and another for what it meets only when it's open.
pub fn clash_sentences(clashes: [Clash], room: Room, pieces: [Piece]) -> List<Text> {
  var groups = Map<(Int, Bool), List<Text>>()
  for clash in clashes {
    groups.get_or_insert((clash.at, clash.is_only_open), []).push(barrier_name(clash.barrier, room))
  }

  groups.map((group, names) => {
    (at, is_only_open) = group
    ending = if is_only_open { ", only when open." } else { "." }
    "{piece_name(pieces, at)} meets {listed(names)}{ending}"
  })
}

// All that the sofa meets, naming each once.
pub fn barriers_text(clashes: [Clash], room: Room) -> Text {
  var names = List<Text>()
  for barrier in Set.of(clashes.map(clash => clash.barrier)) {
    names.push(barrier_name(barrier, room))
  }

  listed(names)
}

fn piece_name(pieces: [Piece], at: Int) -> Text {
  kind = pieces[at].module.kind
  if kind.is_seating() {
    "{kind.label} {seat_number(pieces, at)}"
  } else {
    "The {kind.label.lower_ascii()}"
  }
}

fn barrier_name(barrier: Barrier, room: Room) -> Text {
  match barrier {
    :wall(wall) => "the {wall.name} wall"
    :obstacle(at) => room.obstacles[at].name(at)
  }
}

fn listed(names: [Text]) -> Text {
  last = names.size - 1
  if last == 0 { names[0] } else { "{names[..last].join(", ")} and {names[last]}" }
}
