// The ways to change a sofa. These only propose pieces, which `Sofa.of` may refuse. The page draws
// a refused proposal too, to show what's in the way.
import ./catalog { Fabric, Kind, Module }
import ./floor { Edge, turned }
import ./piece { Piece }
import ./sofa { End, Sofa, chain_of, joints_are_closed, lay_out }

pub table Ending | label: Str {
  arm            | "Arm"
  panel          | "Panel"
  open           | "Open"
}

pub table cap_for(end: End, ending: Ending) -> Kind? {
  :left  | :arm   => :left_arm
  :right | :arm   => :right_arm
  :left  | :panel => :left_panel
  :right | :panel => :right_panel
  _      | :open  => none
}

pub fn ending_at(sofa: Sofa, end: End) -> Ending {
  kind = sofa.piece_at(end).module.kind
  Ending.all.first_where(ending => cap_for(end, ending) == kind) else :open
}

// The fabric that most of the seats are in, which is the one that new pieces get.
pub fn main_fabric(sofa: Sofa) -> Fabric {
  claim is_main_fabric(result, sofa)

  Fabric.all.max_by(
    fabric => sofa.pieces.count(
      piece => piece.module.kind.is_seating() and piece.module.fabric == fabric
    )
  ) else panic("the catalog has fabrics")
}

// No fabric covers more seats. A tie goes to the first in the catalog, so a mirror can't change it.
pub spec fn is_main_fabric(fabric: Fabric, sofa: Sofa) -> Bool {
  every other: Fabric {
    lead = seats_in(fabric, sofa) - seats_in(other, sofa)
    lead > 0 or (lead == 0 and Int(fabric) <= Int(other))
  }
}

spec fn seats_in(fabric: Fabric, sofa: Sofa) -> Int {
  sofa.pieces.count(piece => piece.module.kind.is_seating() and piece.module.fabric == fabric)
}

// `at` is a piece's position in the chain.
pub type Edit =
  | add(End, Kind)
  | finish(End, Ending)
  | swap(at: Int, kind: Kind)
  | remove(at: Int)
  | cover(at: Int, fabric: Fabric)
  | cover_all(Fabric)
  | turn(eighths: i8)

// The chain that an edit asks for, with all that it leaves alone.
pub spec fn chain_after(sofa: Sofa, change: Edit) -> [Module] {
  (chain, main) = (chain_of(sofa.pieces), main_fabric(sofa))
  (leftmost, rightmost) = (chain[0], chain[chain.size - 1])
  seats_start = if leftmost.kind.is_seating() { 0 } else { 1 }
  seats_end = if rightmost.kind.is_seating() { chain.size } else { chain.size - 1 }
  match change {
    :add(end, kind) => {
      at = if end == :left { seats_start } else { seats_end }
      chain[..at] + [Module { kind, fabric: main }] + chain[at..]
    }
    :finish(:left, ending) => new_cap(:left, ending, leftmost, main) + chain[seats_start..]
    :finish(:right, ending) => chain[..seats_end] + new_cap(:right, ending, rightmost, main)
    :swap(at, kind) => chain.with_item_at(at, Module { kind, fabric: chain[at].fabric })
    :remove(at) => chain[..at] + chain[at + 1..]
    :cover(at, fabric) => chain.with_item_at(at, Module { kind: chain[at].kind, fabric })
    :cover_all(fabric) => chain.map(module => Module { kind: module.kind, fabric })
    :turn(_) => chain
  }
}

// An arm or a panel keeps the cover of the one that it replaces.
spec fn new_cap(end: End, ending: Ending, outermost: Module, main: Fabric) -> [Module] {
  kind: Kind = match ending {
    :arm => if end == :left { :left_arm } else { :right_arm }
    :panel => if end == :left { :left_panel } else { :right_panel }
    :open => return []
  }

  [Module { kind, fabric: if outermost.kind.is_seating() { main } else { outermost.fabric } }]
}

pub fn propose(sofa: Sofa, change: Edit) -> List<Piece> {
  claim chain_of(result) == chain_after(sofa, change)

  // So an edit is never refused for a joint that it left open itself.
  claim joints_are_closed(result)

  var modules = sofa.modules(), start = sofa.piece_at(:left).left
  match change {
    :add(end, kind) => return with_end(sofa, end, [kind], ending_at(sofa, end))
    :finish(end, ending) => return with_end(sofa, end, [], ending)
    :swap(at, kind) => return with_replaced(sofa, at, [Module { ..modules[at], kind }])
    :remove(at) => return with_replaced(sofa, at, [])
    :cover(at, fabric) => modules[at].fabric = fabric
    :cover_all(fabric) => for edit module in modules { module.fabric = fabric }
    :turn(eighths) => start.heading = turned(start.heading, eighths)
  }

  lay_out(start, modules)
}

// Takes off the arm or the panel at one end, adds seating there, and then ends it as asked.
fn with_end(sofa: Sofa, end: End, seating: [Kind], ending: Ending) -> List<Piece> {
  (fabric, outermost) = (main_fabric(sofa), sofa.piece_at(end).module)
  var added = seating.map(kind => Module { kind, fabric })
  if cap_for(end, ending) is some(kind) {
    added.push(Module {
      kind,
      fabric: if outermost.kind.is_seating() { fabric } else { outermost.fabric },
    })
  }

  caps = if ending_at(sofa, end) == :open { 0 } else { 1 }
  match end {
    :left => grown_left(sofa.pieces[caps..], added.reversed())
    :right => grown_right(sofa.pieces[..sofa.pieces.size - caps], added)
  }
}

// The longer part of the sofa stays where it is, and the shorter part moves to meet it.
fn with_replaced(sofa: Sofa, at: Int, take others: List<Module>) -> List<Piece> {
  claim chain_of(result) == chain_of(sofa.pieces)[..at] + others + chain_of(sofa.pieces)[at + 1..]
  claim joints_are_closed(result)

  modules = sofa.modules()
  if at < modules.size - 1 - at {
    grown_left(sofa.pieces[at + 1..], modules[..at].list() + others)
  } else {
    sofa.pieces[..at].list() + lay_out(sofa.pieces[at].left, others + modules[at + 1..].list())
  }
}

fn grown_left(kept: [Piece], modules: [Module]) -> List<Piece> {
  claim chain_of(result) == modules + chain_of(kept)
  claim if joints_are_closed(kept) { joints_are_closed(result) }

  var pieces = kept.list()
  for module in reverse modules { pieces.insert(0, Piece.ending_at(module, pieces[0].left)) }
  pieces
}

fn grown_right(kept: [Piece], modules: [Module]) -> List<Piece> {
  claim chain_of(result) == chain_of(kept) + modules
  claim if joints_are_closed(kept) { joints_are_closed(result) }

  kept.list() + lay_out(kept[kept.size - 1].right, modules)
}
