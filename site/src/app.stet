import widgets/toasts
import widgets/tooltips
import ./keys
import ./views/bench { Bench }
import ./views/chain { Chain }
import ./views/masthead { Masthead }
import ./views/plan { Plan }
import ./views/turntable { BrowserGraphics, Graphics, Turntable }

with Graphics = BrowserGraphics {}

view Page() {
  <main class="studio" on.keydown={keys.press(event)}>
    <Masthead/>
    <div class="pictures">
      <Turntable/>
      <Plan/>
    </div>
    <Chain/>
    <Bench/>
    <toasts.ToastList/>
    <tooltips.Tooltips/>
  </main>
}
