// Pinning by keys. This lies over the canvas and takes the focus, but lets the pointer through.
import ./pinboard
import ./rules/point { Point }

// How far an arrow moves the cursor, without Shift and with it.
const stride = 5.0
const fine_stride = 1.0

pub fn focus() { Window.focus("pin-keys") }

pub view PinKeys() {
  <div
    id="pin-keys"
    role="application"
    aria-label="Place pins with keys"
    tabindex="0"
    on.focus={pinboard.show_cursor()}
    on.blur={pinboard.hide_cursor()}
    on.keydown={key_down(event)}
  >
    if pinboard.shows_cursor { <KeyHint/> }
  </div>
}

fn key_down(event: KeyEvent) {
  if event.ctrl or event.meta or event.alt { return }
  step = if event.shift { fine_stride } else { stride }
  match event.key {
    "ArrowLeft" => pinboard.move_cursor(Point(-step, 0))
    "ArrowRight" => pinboard.move_cursor(Point(step, 0))
    "ArrowUp" => pinboard.move_cursor(Point(0, -step))
    "ArrowDown" => pinboard.move_cursor(Point(0, step))
    "Enter" | " " => if not event.repeat { pinboard.pin_at_cursor() }
    "n" | "N" => pinboard.lift_next(is_backward: event.shift)
    "Escape" => pinboard.put_back()
    else => return
  }

  event.prevent_default()
}

view KeyHint() {
  <p class="key-hint" role="status">
    if pinboard.is_carrying {
      "Arrows carry it, Enter puts it down, and Escape puts it back."
    } else {
      "Arrows move, Enter adds a pin, and N lifts each in turn."
    }
  </p>
}
