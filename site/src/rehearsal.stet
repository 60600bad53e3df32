// Before the lead is poured, the town runs through its day again and again, so that the player can
// learn where everyone goes.
const seconds_per_run = 9.0

// Each run goes on past the bell, for a look at where everyone ends up.
const end_of_run = 1.35

var progress = 0.0

var is_switched_on = not Window.matches_media("(prefers-reduced-motion: reduce)")

// The player didn't ask for this stop, so it doesn't carry over to the next try.
var is_stopped_for_pin = false

pub live is_running = @is_switched_on and not @is_stopped_for_pin

// The time of day, from 0 to 1.
pub live time = min(@progress, 1.0)

pub fn pass_time(seconds: F64) {
  if @is_running {
    @progress = (@progress + seconds / seconds_per_run).floor_mod(end_of_run)
  }
}

pub fn hold_at(moment: F64) {
  @is_switched_on = false
  @progress = moment
}

pub fn stop_for_pin() {
  @is_stopped_for_pin = true
  @progress = 1.0
}

pub fn toggle() {
  @is_switched_on = not @is_running
  @is_stopped_for_pin = false
}

pub fn rewind() {
  @progress = 0.0
  @is_stopped_for_pin = false
}
