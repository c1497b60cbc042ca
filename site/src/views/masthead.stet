// The bar along the top, with the commands that act on the whole design.
import icons { Icon }
import widgets/menus
import ../rules/starters { Starter }
import ../studio

pub view Masthead() {
  <header class="masthead">
    <h1><Icon name={icons.sofa}/>"Sectional Sofa Builder"</h1>
    <div class="commands">
      <menus.Menu class="ghost">
        view label() { "Start from" <Icon name={icons.chevron_down}/> }
        for starter in Starter.all {
          <menus.MenuItem on.click={studio.start_from(starter)}>{starter.label}</menus.MenuItem>
        }
      </menus.Menu>
    </div>
  </header>
}
