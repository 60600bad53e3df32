// The buttons beside the title, and the dialogs that they open.
import icons { Icon }
import widgets/tooltips
import ./game
import ./help { Help }
import ./sound
import ./tour { Tour }

pub type Sheet = towns | help

var open_sheet: Sheet? = none

pub fn show(sheet: Sheet) {
  game.pause()
  @open_sheet = sheet
}

pub view Toolbar() {
  <button class="ghost" on.click={show(:towns)}>
    <Icon name={icons.map}/>"Towns"
  </button>
  <button
    class="ghost icon"
    aria-label="How to play"
    data-tip="How to play"
    data-tip-keys="?"
    on.click={show(:help)}
  >
    <Icon name={icons.circle_question_mark}/>
  </button>
  <button
    class="ghost icon"
    aria-label="Mute"
    aria-pressed={sound.is_muted}
    data-tip="Mute"
    data-tip-keys="M"
    on.click={sound.toggle_mute()}
  >
    <Icon name={if sound.is_muted { icons.volume_x } else { icons.volume_2 }}/>
  </button>
  <tooltips.Tooltips/>
  match @open_sheet {
    some(:towns) => <Tour on.close={@open_sheet = none}/>
    some(:help) => <Help on.close={@open_sheet = none}/>
    none => {}
  }
}
