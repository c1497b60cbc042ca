import widgets/toasts
import widgets/tooltips
import ./keys
import ./views/bench { Bench }
import ./views/masthead { Masthead }
import ./views/plan { Plan }

view Page() {
  <main class="studio" on.keydown={keys.press(event)}>
    <Masthead/>
    <div class="pictures">
      <Plan/>
    </div>
    <Bench/>
    <toasts.ToastList/>
    <tooltips.Tooltips/>
  </main>
}
