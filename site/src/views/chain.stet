// The chain from left to right. Each piece is a menu, for changing that one piece.
import widgets/floating { Placement }
import widgets/menus
import ../rules/catalog { Fabric, Module, Side, seating }
import ../rules/edits { Edit }
import ../rules/preview { Preview }
import ../rules/sofa { seat_number }
import ../studio

pub view Chain() {
  live pieces = studio.sofa.pieces

  <ol class="chain" aria-label="The pieces, from left to right" tabindex="-1">
    for at, piece in @pieces key at {
      kind = piece.module.kind
      <li>
        <Connector side={kind.left} is_bare={at == 0}/>
        <PieceMenu at={at} module={piece.module} number={seat_number(@pieces, at)}/>
        <Connector side={kind.right} is_bare={at == @pieces.size - 1}/>
      </li>
    }
  </ol>
}

// A pin is drawn so that it lands inside the hook of the piece before.
view Connector(side: Side, is_bare: Bool) {
  if side != :upholstered {
    <svg
      class={side.name}
      class.bare={is_bare}
      viewBox="0 0 12 12"
      role="img"
      aria-label={if is_bare { "bare {side.name}" } else { "{side.name}" }}
    >
      if side == :hook {
        <path d="M0 6h4.5M11 2a4.5 4.5 0 1 0 0 8"/>
      } else {
        <path d="M12 6H3"/>
        <circle cx="3" cy="6" r="1.4"/>
      }
    </svg>
  }
}

pub fn open_menu_for(at: Int) {
  Window.scroll_into_view("piece-{at}")
  menus.open_menu("piece-{at}")
}

// It opens upward, or it would leave the pointer over a tile, whose preview would hide the change.
view PieceMenu(at: Int, module: Module, number: Int) {
  <menus.Menu id="piece-{at}" class="small link-in-chain" placement={Placement { side: :top }}>
    view label() {
      <span class="dot" style.background-color={module.fabric.color}></span>
      if module.kind.is_seating() { "{number} {module.kind.label}" } else { {module.kind.label} }
    }
    if module.kind.is_seating() {
      for kind in seating if kind != module.kind {
        <Choice change={:swap(at, kind)} label="Change to {kind.label.lower_ascii()}"/>
      }
      <Choice change={:remove(at)} label="Remove"/>
      <menus.Submenu>
        view label() { "Cover" }
        <Covers at={at} chosen={module.fabric}/>
      </menus.Submenu>
    } else {
      <Covers at={at} chosen={module.fabric}/>
    }
  </menus.Menu>
}

view Choice(change: Edit, label: Text) {
  <menus.MenuItem aria-label={label} on.click={studio.apply(change)}>
    {label}
    if Preview.of(studio.sofa, change).flaw is some(:overlap(_, _)) {
      <small class="danger">"Won't fit"</small>
    }
  </menus.MenuItem>
}

view Covers(at: Int, chosen: Fabric) {
  for fabric in Fabric.all {
    <menus.RadioItem checked={fabric == chosen} on.click={studio.apply(:cover(at, fabric))}>
      <span class="dot" style.background-color={fabric.color}></span>
      {fabric.label}
    </menus.RadioItem>
  }
}
