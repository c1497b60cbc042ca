// The bar along the top, with the commands that act on the whole design.
import browser
import icons { Icon }
import router
import widgets/menus
import widgets/toasts
import ../rules/code
import ../rules/order { modules_to_buy, price_of }
import ../rules/starters { Starter }
import ../studio
import ./order_sheet { OrderSheet }
import ./words { dollars }

pub view Masthead() {
  <header class="masthead" tabindex="-1">
    <h1><Icon name={icons.sofa}/>"Sectional Sofa Builder"</h1>
    <div class="commands">
      <menus.Menu class="ghost">
        view label() { "Start from" <Icon name={icons.chevron_down}/> }
        for starter in Starter.all {
          <menus.MenuItem on.click={studio.start_from(starter)}>{starter.label}</menus.MenuItem>
        }
      </menus.Menu>
      <button
        class="ghost"
        data-tip="Swap left and right"
        data-tip-keys="M"
        on.click={studio.mirror()}
      >
        <Icon name={icons.flip_horizontal_2}/>"Mirror"
      </button>
      <button class="ghost" aria-label="Copy link" on.click={copy_link()}>
        <Icon name={icons.link}/><span class="wide-only">"Copy link"</span>
      </button>
      <button
        class="ghost icon"
        aria-label="Undo"
        data-tip="Undo"
        disabled={not studio.history.can_undo()}
        on.click={studio.go_back()}
      >
        <Icon name={icons.undo_2}/>
      </button>
      <button
        class="ghost icon"
        aria-label="Redo"
        data-tip="Redo"
        disabled={not studio.history.can_redo()}
        on.click={studio.go_forward()}
      >
        <Icon name={icons.redo_2}/>
      </button>
    </div>
    <Checkout/>
    if studio.is_on_trial { <TrialNotice/> }
  </header>
}

view TrialNotice() {
  <div class="trial">
    <p role="status">
      "This is a trial, and it isn't saved. Keeping it replaces your own sofa"
      if studio.shows_other_room { ", and your room too." } else { "." }
    </p>
    <button on.click={studio.keep_trial()}>"Keep this sofa"</button>
    <button on.click={studio.drop_trial()}>"Back to my sofa"</button>
  </div>
}

action copy_link() {
  skip if running

  text = code.write(studio.current)
  if await Clipboard.write("{window.location.origin}{window.location.pathname}?sofa={text}") {
    toasts.show("A link to this sofa is ready to paste.", kind: :success)
  } else {
    router.replace("/?sofa={text}")
    toasts.show("This browser wouldn't copy the link, so it's in the address bar.")
  }
}

view Checkout() {
  var is_reviewing = false
  live price = price_of(modules_to_buy(studio.current), studio.current.legs)

  <div class="checkout">
    <p class="price" role="status">
      <span class="muted">"{studio.sofa.seats().with_noun("seat", "seats")} "</span>
      <strong>{dollars(@price)}</strong>
    </p>
    <button class="primary" on.click={@is_reviewing = true}>"Review order"</button>
  </div>
  if @is_reviewing { <OrderSheet on.close={@is_reviewing = false}/> }
}
