// The round's plan, and the ways that the player changes it before the lead is poured.
import ./game
import ./rehearsal
import ./rules/commission { Verdict }
import ./rules/forecast { Forecast, foresee, sketch }
import ./rules/grid { window_radius }
import ./rules/plan { Plan }
import ./rules/point { Point }
import ./saved_plans

// A pointer that's down. It's a click until it gets further than `slack` from where it started.
data Press { pointer: Int, from: Point, slack: F64, pin: Int? }

// A pin on its way to a new place. `pin` is none if it has yet to join the plan.
data Carried { pin: Int?, at: Point }

var draft = Plan([])
var pressed: Press? = none
var carried: Carried? = none

// Where the keys would put a pin.
pub var cursor = Point {}
pub var shows_cursor = false

// The last thing that the player tried was a pin too many.
pub var has_refused = false

pub live pins = @draft.pins
pub live has_pins = not @pins.is_empty()
pub live can_undo = @draft.can_undo()
live stored = saved_plans.load(game.round)
live can_edit = game.phase == :planning

// This is slow, so it follows nothing but the round and its pins.
live forecast: Forecast? = if @has_pins { foresee(game.round, @pins) } else { none }
pub live forecast_verdict: Verdict? = @forecast?.play.verdict()

pub live is_carrying = @carried is not none

// The window and the panel show the forecast only while planning, with every pin down.
pub live shown_forecast: Forecast? = if @can_edit and not @is_carrying { @forecast } else { none }

// The pins as they'd be if the one that's carried were put down.
pub live shown_pins = if @carried is some(held) { with_pin_down(@pins, held) } else { @pins }
pub live thread = sketch(game.round, @shown_pins)

fn with_pin_down(placed: [Point], held: Carried) -> List<Point> {
  var trial = Plan(placed)
  _ = held.put_in(edit trial)
  trial.pins
}

// Returns false if there's no room for it.
fn Carried.put_in(self, edit target: Plan) -> Bool {
  moved = @pin else return target.add(@at)
  target.move(moved, @at)
  true
}

// Takes up the round's saved plan, with no changes to undo.
pub fn load() {
  put_back()
  @draft = @stored
}

// This finds a plan as the page opens, and any change that another tab makes to it.
task follow_storage {
  run while @can_edit
  restart on @stored

  if @stored.pins != @pins { load() }
}

// A pin that's being carried goes back where it was, and any press or refusal is forgotten.
pub fn put_back() {
  @pressed = none
  @carried = none
  @has_refused = false
}

pub fn undo() { change(it => it.undo()) }
pub fn clear() { change(it => it.clear()) }

// Every change that the player makes to the plan comes through here.
fn change(make_change: fn(edit Plan)) {
  if not @can_edit { return }
  put_back()
  make_change(edit @draft)
  saved_plans.save(game.round, @pins)
}

fn carry(held: Carried) {
  @carried = held
  rehearsal.stop_for_pin()
}

fn put_down(held: Carried) {
  var is_placed = false
  change(it => is_placed = held.put_in(edit it))
  if is_placed { rehearsal.stop_for_pin() } else { @has_refused = true }
}

// A drag from here would take a pin that's within `reach`.
pub fn press(pointer: Int, at: Point, slack: F64, reach: F64) {
  if not @can_edit or (@pressed is some(first) and first.pointer != pointer) { return }
  @carried = none
  @pressed = Press { pointer, from: at, slack, pin: @draft.pin_near(at, reach) }
}

fn press_by(pointer: Int) -> Press? {
  if @pressed?.pointer == pointer { @pressed } else { none }
}

pub fn drag(pointer: Int, to: Point) {
  start = press_by(pointer) else return
  if @is_carrying or start.from.distance_to(to) > start.slack {
    carry(Carried { pin: start.pin, at: to })
  }
}

pub fn release(pointer: Int) {
  start = press_by(pointer) else return
  put_down(@carried else Carried { pin: none, at: start.from })
}

pub fn cancel(pointer: Int) {
  if press_by(pointer) is not none { put_back() }
}

pub fn show_cursor() { @shows_cursor = true }

// A press on the canvas takes the focus from the keys, and has to outlast that.
pub fn hide_cursor() {
  @shows_cursor = false
  if @pressed is none { @carried = none }
}

pub fn move_cursor(step: Point) {
  to = @cursor + step
  @cursor = if to.length() > window_radius { to.direction() * window_radius } else { to }
  if @carried is some(held) { carry(Carried { ..held, at: @cursor }) }
}

pub fn pin_at_cursor() { put_down(@carried else Carried { pin: none, at: @cursor }) }

// Any pin that was being carried goes back.
pub fn lift_next(is_backward: Bool) {
  if not @has_pins { return }
  latest = @carried?.pin
  next = if is_backward { (latest else 0) - 1 } else { (latest else -1) + 1 }
  lifted = next.floor_mod(@pins.size)
  @cursor = @pins[lifted]
  carry(Carried { pin: lifted, at: @cursor })
}
