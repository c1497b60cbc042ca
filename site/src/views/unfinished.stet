// Says which ends are still bare, and offers to finish them.
import ../rules/edits { Ending }
import ../rules/preview { Preview }
import ../rules/sofa { End }
import ../studio

pub view Unfinished() {
  <div class="stack">
    for end in End.all if not studio.sofa.is_finished_at(end) { <BareEnd end={end}/> }
  </div>
}

view BareEnd(end: End) {
  live allowed = [Ending.arm, Ending.panel].filter(
    ending => Preview.of(studio.sofa, :finish(end, ending)).is_allowed()
  )

  <div class="row bare-end">
    <span class="status warning">"The {end.name} end is unfinished."</span>
    for ending in @allowed {
      <button on.click={studio.apply(:finish(end, ending))}>
        "Add a {end.name} {ending.name}"
      </button>
    }
    if @allowed.is_empty() {
      <span>"There's no room to cover it, so remove a piece first."</span>
    }
  </div>
}
