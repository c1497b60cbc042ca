import ./catalog { Kind, Module, seating }
import ./edits { Edit, Ending, propose }
import ./floor { Edge, Heading }
import ./sofa { End, Sofa, lay_out }

pub fn sofa_of(kinds: [Kind], heading: Heading = 0) -> Sofa {
  Sofa.of(lay_out(Edge.at_origin(heading), kinds.map(kind => Module { kind, fabric: :oat })))
}

pub fn kinds_of(sofa: Sofa) -> List<Kind> { sofa.modules().map(module => module.kind) }

// Generated choices from which `grown` builds a sofa, as someone at the page would.
pub data Choices { heading: Heading, additions: List<(End, u8)>, left: Ending, right: Ending }

pub fn grown(choices: Choices) -> Sofa {
  var changes: List<Edit> = [:finish(:left, choices.left), :finish(:right, choices.right)]
  for (end, number) in choices.additions { changes.push(:add(end, seating[number % seating.size])) }
  var sofa = sofa_of([:seat], choices.heading)
  for change in changes {
    sofa = Sofa.of(propose(sofa, change)) catch _ { continue }
  }

  sofa
}
