// Choosing the next piece at one end of the chain, and how that end is finished.
import icons { Icon }
import ../rules/catalog { Kind, Module, seating }
import ../rules/edits { Edit, Ending, ending_at, main_fabric }
import ../rules/order { price_of }
import ../rules/preview { Preview }
import ../rules/sofa { End }
import ../studio
import ../studio/previewing
import ./drawing { Thumbnail }
import ./words { dollars }

pub view EndPicker(end: End) {
  live chosen = ending_at(studio.sofa, end)

  <section class="picker" aria-label="The {end.name} end">
    <header>
      <h2>
        match end {
          :left => {
            <Icon name={icons.arrow_left_to_line}/> "Add at the left end"
          }
          :right => {
            "Add at the right end" <Icon name={icons.arrow_right_to_line}/>
          }
        }
      </h2>
      <div class="segmented" role="group" aria-label="How the {end.name} end is finished">
        for ending in Ending.all {
          <EditButton
            change={:finish(end, ending)}
            aria-label="{ending.label} at the {end.name} end"
            aria-pressed={ending == @chosen}
          >
            {ending.label}
          </EditButton>
        }
      </div>
    </header>
    <div class="tiles">
      for kind in seating { <Tile end={end} kind={kind}/> }
    </div>
  </section>
}

view Tile(end: End, kind: Kind) {
  live module = Module { kind, fabric: main_fabric(studio.sofa) }
  live is_allowed = Preview.of(studio.sofa, :add(end, kind)).is_allowed()
  live note = if @is_allowed {
    dollars(price_of([@module], studio.current.legs))
  } else {
    "Won't fit"
  }

  <EditButton
    change={:add(end, kind)}
    class="plain tile"
    aria-description={@note}
    aria-label="Add {kind.label.lower_ascii()} at the {end.name} end"
  >
    <span class="picture" class.faded={not @is_allowed}><Thumbnail module={@module}/></span>
    <span>{kind.label}</span>
    <small class={if @is_allowed { "muted" } else { "danger" }}>
      {@note}
    </small>
  </EditButton>
}

// A change that would be refused can still be pressed, since that's how to learn why.
view EditButton(change: Edit, children: view(), ...button) {
  <button
    type="button"
    on.click={studio.apply(change)}
    on.pointerenter={previewing.consider(change)}
    on.pointerleave={previewing.consider(none)}
    on.focus={previewing.consider(change)}
    on.blur={previewing.consider(none)}
    ...
  >
    children()
  </button>
}
