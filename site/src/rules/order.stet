// The parts that a design needs, and the order for them.
import ./catalog { Finish, Kind, Module }
import ./design { Design }
import ./sofa { mirroring_twice_gives_the_same_sofa }
import ./split { kit_for }

pub type Part = frame(Kind) | cover(Module) | hook | pin | leg(Finish)

pub table Category | label: Str {
  piece            | "Piece"
  cover            | "Cover"
  connector        | "Connector"
  leg              | "Leg"
}

pub fn Part.category(self) -> Category {
  match self {
    :frame(_) => :piece
    :cover(_) => :cover
    :hook | :pin => :connector
    :leg(_) => :leg
  }
}

pub fn Part.label(self) -> Text {
  match self {
    :frame(kind) => "{kind.label}"
    :cover(module) => "{module.kind.label} cover, {module.fabric.label}"
    :hook => "Hook plate"
    :pin => "Pin plate"
    :leg(finish) => "{finish.label} leg"
  }
}

pub fn Part.price(self) -> Int {
  match self {
    :frame(kind) => kind.frame_price
    :cover(module) => module.cover_price()
    :hook => 9
    :pin => 5
    :leg(finish) => finish.leg_price
  }
}

// One item for each thing that's in a module's box.
pub fn parts_for(module: Module, legs: Finish) -> List<Part> {
  var parts: List<Part> = [:frame(module.kind), :cover(module)]
  if module.kind.left == :pin { parts.push(:pin) }
  if module.kind.right == :hook { parts.push(:hook) }
  parts + List.filled(module.kind.legs, Part.leg(legs))
}

pub fn price_of(modules: [Module], legs: Finish) -> Int {
  modules.sum(module => parts_for(module, legs).sum(part => part.price()))
}

pub fn modules_to_buy(design: Design) -> List<Module> {
  if design.has_kit { design.sofa.modules() + kit_for(design.sofa) } else { design.sofa.modules() }
}

// How many of each part to send, in the order that they're first met from left to right.
pub type Order { pub readonly quantities: Map<Part, Int> }

// There's an order only when no unfinished side is exposed.
pub fn Order.of(design: Design) -> Order? {
  claim (result is not none) == design.sofa.hides_every_connector()

  if not design.sofa.is_finished() { return none }
  Order {
    quantities: tally(modules_to_buy(design).flat_map(module => parts_for(module, design.legs))),
  }
}

fn tally(parts: [Part]) -> Map<Part, Int> {
  claim every part: Part {
    (result.get(part) else 0) == parts.count(other => other == part)
  }

  var quantities = Map<Part, Int>()
  for part in parts { quantities.get_or_insert(part, 0) += 1 }
  quantities
}

pub data Line { part: Part, quantity: Int }

pub fn Line.amount(self) -> Int { @quantity * @part.price() }

pub fn Order.lines(self) -> List<Line> {
  @quantities
    .map((part, quantity) => Line { part, quantity })
    .sorted_by(line => Int(line.part.category()))
}

pub fn Order.total(self) -> Int { @lines().sum(line => line.amount()) }

pub proof fn mirroring_twice_gives_the_same_order(design: Design) {
  claim design.mirrored().mirrored() == design
  claim identical(Order.of(design.mirrored().mirrored()), Order.of(design))

  mirroring_twice_gives_the_same_sofa(design.sofa)
}
