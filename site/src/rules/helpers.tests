import ./catalog { Fabric, Kind, Module, seating }
import ./edits { Edit, Ending, propose }
import ./floor { Edge, Heading }
import ./sofa { End, Sofa, lay_out }

pub fn sofa_of(kinds: [Kind], heading: Heading = 0) -> Sofa {
  Sofa.of(lay_out(Edge.at_origin(heading), kinds.map(kind => Module { kind, fabric: :oat })))
}

pub fn kinds_of(sofa: Sofa) -> List<Kind> { sofa.modules().map(module => module.kind) }

pub fn fabrics_of(sofa: Sofa) -> List<Fabric> { sofa.modules().map(module => module.fabric) }

// A row of seats between two arms, with a fabric for each piece.
pub fn row_in(fabrics: [Fabric]) -> Sofa {
  kinds = [Kind.left_arm] + List.filled(fabrics.size - 2, Kind.seat) + [Kind.right_arm]
  modules = List.filled_by(kinds.size, at => Module { kind: kinds[at], fabric: fabrics[at] })
  Sofa.of(lay_out(Edge.at_origin(0), modules))
}

// Every way to put this many seats in a row, whether or not they'd fit.
pub fn all_chains(seats: Int) -> List<List<Kind>> {
  List.filled_by(seating.size.pow(seats), number => {
    List.filled_by(seats, digit => seating[number / seating.size.pow(digit) % seating.size])
  })
}

// Generated choices from which `grown` builds a sofa, as someone at the page would.
pub data Choices {
  heading: Heading,
  additions: List<(End, u8)>,
  left: Ending,
  right: Ending,
  accents: List<(u8, Fabric)>,
}

pub fn grown(choices: Choices) -> Sofa {
  var changes: List<Edit> = [:finish(:left, choices.left), :finish(:right, choices.right)]
  for (end, number) in choices.additions { changes.push(:add(end, seating[number % seating.size])) }
  var sofa = sofa_of([:seat], choices.heading)
  for change in changes {
    sofa = Sofa.of(propose(sofa, change)) catch _ { continue }
  }

  for (number, fabric) in choices.accents {
    sofa = Sofa.of(propose(sofa, :cover(number % sofa.pieces.size, fabric)))
  }

  sofa
}
