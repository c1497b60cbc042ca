// Designs to begin from.
import ./catalog { Fabric, Kind, Module }
import ./design { Design }
import ./floor { Edge, Heading }
import ./sofa { Sofa, lay_out }

pub table Starter | label: Str      | fabric: Fabric | heading: Heading {
  family          | "Family room"   | :rust          | 7
  loveseat        | "Loveseat"      | :blush         | 0
  classic         | "Classic L"     | :sage          | 6
  cinema          | "Home cinema"   | :ink           | 7
  horseshoe       | "Horseshoe"     | :forest        | 6
  serpentine      | "Serpentine"    | :ochre         | 0
  blank           | "A single seat" | :oat           | 0
}

table kinds_in(starter: Starter) -> List<Kind> {
  :family     => [:left_arm, :lounger, :wedge, :seat, :recliner, :corner, :seat, :right_arm]
  :loveseat   => [:left_arm, :seat, :seat, :right_arm]
  :classic    => [:left_arm, :seat, :seat, :corner, :seat, :seat, :seat, :right_arm]
  :cinema     => [:left_arm, :recliner, :seat, :wedge, :recliner, :recliner, :wedge, :seat, :recliner, :right_arm]
  :horseshoe  => [:left_panel, :seat, :wedge, :wedge, :seat, :wedge, :wedge, :seat, :right_panel]
  :serpentine => [:left_panel, :seat, :outward_wedge, :outward_wedge, :wedge, :wedge, :wedge, :seat, :right_arm]
  :blank      => [:seat]
}

pub fn Starter.design(self) -> Design {
  modules = kinds_in(self).map(kind => Module { kind, fabric: @fabric })
  sofa = Sofa.of(lay_out(Edge.at_origin(@heading), modules)) catch _ {
    panic("each starter is a sofa")
  }

  Design(sofa, legs: :walnut, cut: sofa.seats() / 2)
}

test "every starter but the single seat is ready to order" (starter: Starter) {
  expect starter.design().sofa.is_finished() == (starter != :blank)
}
