// Puts the whole picture together, and keeps the parts of it that are slow to make.
import browser
import ../rules/grid { window_radius }
import ../rules/play { Play }
import ../rules/point { Point }
import ../rules/tally { Tally, count_votes }
import ../wording
import ./carnival { draw_festivity }
import ./chips { draw_chip, draw_ghost }
import ./drawing { Pen }
import ./frame { draw_frame, draw_rim }
import ./glazing { PaneShape, cut_shapes, draw_panes }
import ./labels { draw_count, draw_fractures, draw_warning }
import ./roomiest { roomiest_points }
import ./lead { draw_aim, draw_bead, draw_heat, draw_lead }
import ./tracery { paint_tracery }

// This many of the window's units fit across the shorter side of the canvas.
pub const close_span = 250.0

// What to show besides the play itself. `time` is the time of day, from 0 to 1.
pub data Scene { time: F64, aim: Point?, shows_ghosts: Bool }

pub type Picture {
  pattern: HTMLCanvasElement,
  tallies: List<Tally> = [],
  shapes: List<PaneShape> = [],
  // The try and the number of closed shapes that `shapes` was made for.
  shapes_key: (Int, Int)? = none,
  last_pour_tick: Int = 0,
  seconds: F64 = 0.0,
}

pub fn Picture.new() -> Picture { Picture { pattern: paint_tracery() } }

// Catches up with the play, after `seconds` have passed.
pub fn Picture.update(edit self, play: Play, try_number: Int, scene: Scene, seconds: F64) {
  @tallies = count_votes(play.glass.panes, play.town.crowd_at(scene.time))
  if @shapes_key != some((try_number, play.shapes_closed)) {
    @shapes_key = (try_number, play.shapes_closed)
    hearts = roomiest_points(play.glass.panes, play.town.crowd_at(1.0).map(chip => chip.at))
    @shapes = cut_shapes(play.glass.panes, @tallies, hearts)
  }

  for pane, tally in @tallies { @shapes[pane].follow(tally, seconds) }
  if not play.bead.is_on_frame() { @last_pour_tick = play.tick }
  @seconds += seconds
}

pub fn Picture.draw(self, pen: Pen, play: Play, scene: Scene) {
  (width, height) = (F64(pen.canvas.width), F64(pen.canvas.height))
  scale = min(width, height) / close_span
  pen.reset_transform()
  pen.clear_rect(0, 0, width, height)
  pen.set_transform(scale, 0, 0, scale, width / 2.0, height / 2.0)
  pen.line_cap = :round
  pen.line_join = :round
  @draw_window(pen, play, scene)
}

fn Picture.draw_window(self, pen: Pen, play: Play, scene: Scene) {
  draw_frame(pen, scene.time)
  draw_panes(pen, @shapes, 1.0)
  pen.draw_image(@pattern, -window_radius, -window_radius, 2.0 * window_radius, 2.0 * window_radius)
  for party in play.town.parties { draw_festivity(pen, party, scene.time, @seconds) }
  if scene.shows_ghosts {
    for chip in play.town.crowd_at(1.0) { draw_ghost(pen, chip) }
  }

  draw_lead(pen, play.lines)
  draw_rim(pen)
  if play.tick > 0 { @draw_labels(pen, play) }
  for chip in play.town.crowd_at(scene.time) { draw_chip(pen, chip) }
  if play.has_rung() { return }

  if play.lines.last() is some(line) { draw_heat(pen, line, max(play.tick - @last_pour_tick, 0)) }
  if scene.aim is some(aim) { draw_aim(pen, aim) }
  draw_bead(pen, play.bead.at, @seconds)
}

fn Picture.draw_labels(self, pen: Pen, play: Play) {
  // Labels shrink with the window, but only as far as they can still be read.
  shorter_side = max(min(pen.canvas.client_width, pen.canvas.client_height), 1)
  size = max(0.72 * close_span / F64(shorter_side), 0.29)
  (warnings, forecast) = (play.warnings(), play.forecast())
  for pane, shape in @shapes {
    if warnings[pane] is not none { draw_fractures(pen, shape, play.time()) }
  }

  for pane, shape in @shapes {
    draw_count(pen, shape.heart, size, wording.pane_name(pane), @tallies[pane])
    if warnings[pane] is some(flaw) {
      draw_warning(pen, shape.heart, size, wording.warning(flaw, forecast[pane]))
    }
  }
}
