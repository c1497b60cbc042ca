// The controls below the two pictures.
import ./ends { EndPicker }

pub view Bench() {
  <section class="bench" aria-label="Choices">
    <div class="halves">
      <EndPicker end={:left}/>
      <EndPicker end={:right}/>
    </div>
  </section>
}
