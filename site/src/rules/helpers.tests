import ./catalog { Kind, Module }
import ./floor { Edge, Heading }
import ./sofa { Sofa, lay_out }

pub fn sofa_of(kinds: [Kind], heading: Heading = 0) -> Sofa {
  Sofa.of(lay_out(Edge.at_origin(heading), kinds.map(kind => Module { kind, fabric: :oat })))
}

pub fn kinds_of(sofa: Sofa) -> List<Kind> { sofa.modules().map(module => module.kind) }
