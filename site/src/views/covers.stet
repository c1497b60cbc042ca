// Choosing the fabric and the legs.
import ../rules/catalog { Fabric, Finish }
import ../studio

pub view CoverPanel() {
  <div class="materials">
    <section class="fabrics" aria-label="Covers">
      <h2>"Cover the whole sofa"</h2>
      <div class="swatches">
        for fabric in Fabric.all {
          <Swatch
            label={fabric.label}
            color={fabric.color}
            aria-pressed={studio.sofa.modules().all(module => module.fabric == fabric)}
            on.click={studio.apply(:cover_all(fabric))}
          />
        }
      </div>
      <p class="hint">
        "For an accent, pick one piece in the chain or the plan, and give it a cover of its own."
      </p>
    </section>
    <section aria-label="Legs">
      <h2>"Legs"</h2>
      <div class="swatches">
        for finish in Finish.all {
          <Swatch
            label={finish.label}
            color={finish.color}
            aria-pressed={studio.current.legs == finish}
            on.click={studio.choose_legs(finish)}
          />
        }
      </div>
    </section>
  </div>
}

view Swatch(label: Str, color: Literal, ...button) {
  <button type="button" class="plain swatch" ...>
    <span class="sample" style.background-color={color}></span>
    {label}
  </button>
}
