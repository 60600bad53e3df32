// After the bell, the view pulls back from the window to the square.
pub table Shot | title: Str {
  square       | "The square"
  window       | "The window"
}

// The view rests on the final count for a moment before it moves.
const rest_seconds = 1.2
const pull_back_seconds = 3.5
const close_in_seconds = 0.9

pub var shot = Shot.window

// This is 0 at the window and 1 on the square. It's below 0 during the rest.
var position = 0.0

pub live pull_back = max(@position, 0.0)

pub fn choose(chosen: Shot) { @shot = chosen }

pub fn begin_finale() {
  @shot = :square
  @position = -rest_seconds / pull_back_seconds
}

pub fn cut_to_window() {
  @shot = :window
  @position = 0.0
}

pub fn pass_time(seconds: F64) {
  is_instant = @position >= 0.0 and Window.matches_media("(prefers-reduced-motion: reduce)")
  step = if is_instant { pull_back_seconds } else { seconds }
  @position = match @shot {
    :square => min(@position + step / pull_back_seconds, 1.0)
    :window => max(@position - step / close_in_seconds, 0.0)
  }
}
