import ./views/masthead { Masthead }
import ./views/plan { Plan }

view Page() {
  <main class="studio">
    <Masthead/>
    <div class="pictures">
      <Plan/>
    </div>
  </main>
}
