// The round's plan, and the ways that the player changes it before the lead is poured.
import ./game
import ./rehearsal
import ./rules/forecast { Forecast, foresee }
import ./rules/plan { Plan }
import ./rules/point { Point }

var draft = Plan([])

// The last thing that the player tried was a pin too many.
pub var has_refused = false

pub live pins = @draft.pins
pub live has_pins = not @pins.is_empty()
pub live can_undo = @draft.can_undo()
live can_edit = game.phase == :planning

// This is slow, so it follows nothing but the round and its pins.
live foreseen: Forecast? = if @has_pins { foresee(game.round, @pins) } else { none }

pub live outlook: Forecast? = if @can_edit { @foreseen } else { none }

pub fn open_round(is_new: Bool) {
  let_go()
  if is_new { @draft = Plan([]) }
}

pub fn let_go() { @has_refused = false }

pub fn undo() { change(it => it.undo()) }
pub fn clear() { change(it => it.clear()) }

// Every change that the player makes to the plan comes through here.
fn change(make_change: fn(edit Plan)) {
  if not @can_edit { return }
  let_go()
  make_change(edit @draft)
}

pub fn add(at: Point) {
  if not @can_edit { return }
  var is_added = false
  change(it => is_added = it.add(at))
  if is_added { rehearsal.stop_for_pin() } else { @has_refused = true }
}
