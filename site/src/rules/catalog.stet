// What the maker sells. Lengths are in centimeters, and prices are in whole dollars.
//
// Left and right are always as you see them when you stand facing the sofa.

// One side of a piece. A side that has a connector is bare, so it has to be hidden in a joint.
pub type Side = upholstered | hook | pin

// A joint is a hook on the piece to the left, dropped over a pin on the piece to the right.
pub fn connects(first: Side, second: Side) -> Bool { first == :hook and second == :pin }

pub type Price = Int where 0 <= it <= 10_000

pub table Kind | label: Str | left: Side | right: Side | legs: u8 | frame_price: Price
    | cover_price: Price {
  seat          | "Seat"          | :pin         | :hook        | 4 | 420 | 120
  corner        | "Corner"        | :pin         | :hook        | 4 | 540 | 160
  wedge         | "Wedge"         | :pin         | :hook        | 5 | 580 | 160
  outward_wedge | "Outward wedge" | :pin         | :hook        | 5 | 560 | 140
  recliner      | "Recliner"      | :pin         | :hook        | 4 | 890 | 180
  lounger       | "Lounger"       | :pin         | :hook        | 6 | 690 | 200
  left_arm      | "Left arm"      | :upholstered | :hook        | 2 | 150 | 60
  right_arm     | "Right arm"     | :pin         | :upholstered | 2 | 150 | 60
  left_panel    | "Left panel"    | :upholstered | :hook        | 0 | 50  | 20
  right_panel   | "Right panel"   | :pin         | :upholstered | 0 | 50  | 20
}

// Every piece but an arm or a panel seats one person.
pub fn Kind.is_seating(self) -> Bool { @left != :upholstered and @right != :upholstered }

pub const seating: List<Kind> = Kind.all.filter(kind => kind.is_seating())

// The piece that looks like this one does in a mirror. Connectors aren't mirrored, since the maker
// always puts the hook on the right.
pub fn Kind.mirrored(self) -> Kind {
  claim (result.left == :upholstered) == (@right == :upholstered)
  claim (result.right == :upholstered) == (@left == :upholstered)
  claim (result.left == :pin) == (@right == :hook) and (result.right == :hook) == (@left == :pin)
  claim if @is_seating() { result == self }

  match self {
    :left_arm => :right_arm
    :right_arm => :left_arm
    :left_panel => :right_panel
    :right_panel => :left_panel
    :seat | :corner | :wedge | :outward_wedge | :recliner | :lounger => self
  }
}

// `percent` is what a cover costs in this cloth, compared with its price in linen.
pub table Cloth | label: Str | percent: u8 {
  linen         | "Linen"    | 100
  boucle        | "Bouclé"   | 125
  velvet        | "Velvet"   | 150
}

pub table Fabric | label: Str        | cloth: Cloth | color: Literal {
  oat            | "Oat linen"       | :linen       | "#cdbb9f"
  sage           | "Sage linen"      | :linen       | "#93a388"
  slate          | "Slate linen"     | :linen       | "#6f8494"
  cream          | "Cream bouclé"    | :boucle      | "#e9e1d2"
  blush          | "Blush bouclé"    | :boucle      | "#d5a396"
  charcoal       | "Charcoal bouclé" | :boucle      | "#55545a"
  rust           | "Rust velvet"     | :velvet      | "#b0532e"
  ochre          | "Ochre velvet"    | :velvet      | "#cc9633"
  forest         | "Forest velvet"   | :velvet      | "#33604d"
  ink            | "Ink velvet"      | :velvet      | "#334670"
}

pub table Finish | label: Str | leg_price: Price | color: Literal {
  oak            | "Oak"      | 8                | "#c49a62"
  walnut         | "Walnut"   | 11               | "#5e3d28"
  brass          | "Brass"    | 15               | "#d9b24c"
}

// A piece in its cover, before it has a place on the floor.
pub data Module { kind: Kind, fabric: Fabric }

pub fn Module.mirrored(self) -> Module { Module { kind: @kind.mirrored(), fabric: @fabric } }

pub fn Module.cover_price(self) -> Int { @kind.cover_price * @fabric.cloth.percent / 100 }
