// The buttons beside the title, and the dialogs that they open.
import icons { Icon }
import widgets/tooltips
import ./game
import ./tour { Tour }

pub type Sheet = towns

var open_sheet: Sheet? = none

pub fn show(sheet: Sheet) {
  game.pause()
  @open_sheet = sheet
}

pub view Toolbar() {
  <button class="ghost icon" aria-label="Towns" data-tip="Choose a town" on.click={show(:towns)}>
    <Icon name={icons.map}/>
  </button>
  <tooltips.Tooltips/>
  match @open_sheet {
    some(:towns) => <Tour on.close={@open_sheet = none}/>
    none => {}
  }
}
