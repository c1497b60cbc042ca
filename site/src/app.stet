import widgets/dialog
import widgets/toasts
import widgets/tooltips
import ./keys
import ./studio
import ./views/bench { Bench }
import ./views/chain { Chain }
import ./views/masthead { Masthead }
import ./views/order_sheet
import ./views/plan { Plan }
import ./views/turntable { BrowserGraphics, Graphics, Turntable }

// The only download is of an Order, and there's none for a sofa that has a bare side.
claim never uses Files.download except [order_sheet.download]

with Graphics = BrowserGraphics {}

view Page() {
  <main class="studio" on.keydown={keys.press(event)}>
    <Masthead/>
    <div class="pictures" class.of-room={studio.topic == :room}>
      <Turntable/>
      <Plan/>
    </div>
    <Chain/>
    <Bench/>
    <dialog.ConfirmDialog/>
    <toasts.ToastList/>
    <tooltips.Tooltips/>
  </main>
}
