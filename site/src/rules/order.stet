// The parts that a design needs, and the order for them.
import ./catalog { Finish, Kind, Module }
import ./design { Design }
import ./room { Room }
import ./sofa { Sofa, chain_of, mirroring_twice_gives_the_same_sofa }
import ./split { spare_arms_for }

part proofs/boxes

pub type Part = frame(Kind) | cover(Module) | hook | pin | leg(Finish)

pub table Category | label: Str {
  piece            | "Piece"
  cover            | "Cover"
  connector        | "Connector"
  leg              | "Leg"
}

pub fn Part.category(self) -> Category {
  match self {
    :frame(_) => :piece
    :cover(_) => :cover
    :hook | :pin => :connector
    :leg(_) => :leg
  }
}

pub fn Part.label(self) -> Text {
  match self {
    :frame(kind) => "{kind.label}"
    :cover(module) => "{module.kind.label} cover, {module.fabric.label}"
    :hook => "Hook plate"
    :pin => "Pin plate"
    :leg(finish) => "{finish.label} leg"
  }
}

pub fn Part.price(self) -> Int {
  match self {
    :frame(kind) => kind.frame_price
    :cover(module) => module.cover_price()
    :hook => 9
    :pin => 5
    :leg(finish) => finish.leg_price
  }
}

// One item for each thing that's in a module's box.
pub fn parts_for(module: Module, legs: Finish) -> List<Part> {
  claim every part: Part {
    result.count(other => other == part) == number_in_box(part, module, legs)
  }

  var parts: List<Part> = [:frame(module.kind), :cover(module)]
  if module.kind.left == :pin { parts.push(:pin) }
  if module.kind.right == :hook { parts.push(:hook) }
  parts + List.filled(module.kind.legs, Part.leg(legs))
}

spec fn number_in_box(part: Part, module: Module, legs: Finish) -> Int {
  match part {
    :frame(kind) => Int(module.kind == kind)
    :cover(covered) => Int(module == covered)
    :hook => Int(module.kind.right == :hook)
    :pin => Int(module.kind.left == :pin)
    :leg(finish) => if finish == legs { module.kind.legs } else { 0 }
  }
}

pub fn price_of(modules: [Module], legs: Finish) -> Int {
  modules.sum(module => parts_for(module, legs).sum(part => part.price()))
}

spec fn modules_needed(design: Design) -> [Module] {
  chain = chain_of(design.sofa.pieces)
  if design.has_spare_arms { chain + spare_arms_for(design.sofa) } else { chain }
}

pub fn modules_to_buy(design: Design) -> List<Module> {
  if design.has_spare_arms {
    design.sofa.modules() + spare_arms_for(design.sofa)
  } else {
    design.sofa.modules()
  }
}

// How many of each part to send, in the order that they're first met from left to right.
pub type Order { pub readonly quantities: Map<Part, Int> }
  claim every _, quantity in @quantities { quantity >= 1 }

// How many of a part it takes to build the sofa, and then to split it if it has spare arms. A
// split opens one joint and makes two.
pub spec fn number_needed(part: Part, design: Design) -> Int {
  modules = modules_needed(design)
  match part {
    :frame(kind) => modules.count(module => module.kind == kind)
    :cover(covered) => modules.count(module => module == covered)
    :hook | :pin => design.sofa.pieces.size - 1 + Int(design.has_spare_arms)
    :leg(finish) => if finish == design.legs {
      modules.sum(module => Int(module.kind.legs))
    } else {
      0
    }
  }
}

// There's an order only when no unfinished side is exposed.
pub fn Order.of(design: Design) -> Order? {
  claim (result is not none) == design.sofa.hides_every_connector()
  claim if result is some(order) {
    every part: Part {
      (order.quantities.get(part) else 0) == number_needed(part, design)
    }
  }

  if not design.sofa.is_finished() { return none }
  modules = modules_to_buy(design)
  parts = modules.flat_map(module => parts_for(module, design.legs))
  prove every part: Part {
    parts.count(other => other == part) == number_needed(part, design)
  } by {
    boxes_add_up(part, modules, design.legs)
    boxes_hold_what_is_needed(part, modules, design)
  }

  Order { quantities: tally(parts) }
}

fn tally(parts: [Part]) -> Map<Part, Int> {
  claim every part: Part {
    (result.get(part) else 0) == parts.count(other => other == part)
  }

  claim every _, quantity in result { quantity >= 1 }

  var quantities = Map<Part, Int>()
  for part in parts { quantities.get_or_insert(part, 0) += 1 }
  quantities
}

pub data Line { part: Part, quantity: Int }

pub fn Line.amount(self) -> Int { @quantity * @part.price() }

pub fn Order.lines(self) -> List<Line> {
  // Each part of the order has just one line, with its whole quantity, and there are no others.
  claim is_permutation(result, @quantities.entry_list()
    .map(entry => Line { part: entry.key, quantity: entry.value }))

  @quantities
    .map((part, quantity) => Line { part, quantity })
    .sorted_by(line => Int(line.part.category()))
}

pub fn Order.total(self) -> Int { @lines().sum(line => line.amount()) }

// The harm would be to pay for two arms that can't be used, or to be short of a piece on the day.
pub proof fn an_order_with_spare_arms_is_just_two_sofas(design: Design, module: Module) {
  require design.has_spare_arms
  claim if Order.of(design) returns some(order) {
    if design.split() returns halves {
      halves is some(split)
        and (order.quantities.get(:cover(module)) else 0)
          == (chain_of(split.first.pieces) + chain_of(split.second.pieces)).count(
            other => other == module
          )
    }
  }

  if design.split() returns some(two) {
    (first, second) = (chain_of(two.first.pieces), chain_of(two.second.pieces))
    halves_add_up(module, chain_of(design.sofa.pieces), spare_arms_for(design.sofa), first, second)
    prove (first + second).count(other => other == module) == number_needed(:cover(module), design)
  }
}

pub proof fn mirroring_twice_gives_the_same_order(design: Design) {
  claim design.mirrored().mirrored() == design
  claim identical(Order.of(design.mirrored().mirrored()), Order.of(design))

  mirroring_twice_gives_the_same_sofa(design.sofa)
}

pub proof fn the_room_never_changes_the_order(design: Design, room: Room?, part: Part) {
  claim if Order.of(design) returns before {
    if Order.of(design.with_room(room)) returns after {
      (after is none) == (before is none)
        and (after?.quantities.get(part) else 0) == (before?.quantities.get(part) else 0)
    }
  }
}
