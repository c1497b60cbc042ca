// Planning how the sofa would become two in a later home.
import ../rules/order { price_of }
import ../rules/sofa { Sofa }
import ../rules/split { Split, spare_arms_for, least_seats, squared_up, usable_cuts }
import ../rules/way_in { least_way_in }
import ../studio
import ./drawing { Sketch }
import ./unfinished { Unfinished }
import ./words { dollars, names_text, size_text }

pub view SplitPanel() {
  if studio.halves is some(split) {
    <div class="halves">
      <Choices split={split}/>
      <div class="pair">
        <Half title="First sofa" sofa={split.first}/>
        <Half title="Second sofa" sofa={split.second}/>
      </div>
    </div>
  } else {
    <h2>"Two sofas for a later home"</h2>
    if studio.sofa.seats() < 2 * least_seats {
      <p class="muted">
        "Each sofa needs {least_seats} seats, so build one with {2 * least_seats} or more."
      </p>
    } else if studio.sofa.is_finished() {
      <p class="muted">
        "Wherever it's split, one of the sofas would have to be climbed into, since its way in would be under {least_way_in} cm."
      </p>
    } else {
      <Unfinished/>
    }
  }
}

view Choices(split: Split) {
  live seats = studio.sofa.seats()
  live arms_price = price_of(spare_arms_for(studio.sofa), studio.current.legs)

  <div class="choices">
    <div>
      <h2>"Two sofas for a later home"</h2>
      <p class="hint">
        "Choose how to share the seats. One joint is unhooked, and a new arm covers each side of it."
      </p>
    </div>
    <div class="segmented" role="group" aria-label="Seats in each sofa">
      for cut in usable_cuts(studio.sofa) {
        <button aria-pressed={cut == split.first.seats()} on.click={studio.choose_cut(cut)}>
          "{cut} + {@seats - cut}"
        </button>
      }
    </div>
    <label>
      <input
        type="checkbox"
        checked={studio.current.has_spare_arms}
        on.change={studio.order_spare_arms(checked)}
      />
      "Order the two arms now, for {dollars(@arms_price)}"
    </label>
  </div>
}

view Half(title: Str, sofa: Sofa) {
  pieces = squared_up(sofa)

  <article class="half">
    <Sketch pieces={pieces}/>
    <h3>"{title}, {sofa.seats()} seats"</h3>
    <p>{size_text(pieces)}</p>
    <p class="hint">{names_text(sofa.pieces)}</p>
  </article>
}
