// Puts the whole picture together, and keeps the parts of it that are slow to make.
import browser
import ../rules/bead { Bead }
import ../rules/grid { window_radius }
import ../rules/outing { ease }
import ../rules/play { Play }
import ../rules/point { Point }
import ../rules/routes { Route }
import ../rules/tally { Chip, Tally, count_seats, count_votes }
import ../wording
import ./banners { draw_banners, draw_onlookers }
import ./carnival { band_at, draw_festivity }
import ./chalk_route { draw_chalk_route }
import ./chips { draw_chip, draw_ghost }
import ./drawing { Pen }
import ./fractures { draw_fractures }
import ./frame { draw_frame, draw_rim }
import ./glazing { PaneShape, cut_shapes, draw_panes }
import ./labels { Label, Layout, draw_labels, roomy_area }
import ./lead { draw_aim, draw_bead, draw_heat, draw_lead, draw_lead_shadow }
import ./pins { draw_cursor, draw_pins, draw_thread }
import ./roomiest { roomiest_points }
import ./square { Square }
import ./sunlight { draw_shafts, on_the_ground }
import ./tracery { paint_tracery }

// This many of the window's units fit across the shorter side of the canvas, when the view is
// close up and when it has pulled back.
pub const close_span = 250.0
const wide_span = 700.0
const wide_centre_y = 128.0

// What the play on show is. Until the lead is poured, it's uncut glass or a plan's forecast, and
// `cursor` is where the keys would put a pin. `aim` is where the bead has been sent.
pub type Subject = uncut(cursor: Point?) | forecast(cursor: Point?) | running(aim: Point?) | rung

// What to show besides the play itself.
pub data Scene {
  subject: Subject,
  // The time of day, from 0 to 1.
  time: F64,
  // How far the view has pulled back to the square, from 0 to 1.
  pull_back: F64,
  shows_ghosts: Bool,
  // This is empty unless the player has asked for it.
  chalked: Route,
  // The player's plan, and the lines that it would make.
  pins: List<Point>,
  thread: List<List<Point>>,
}

pub type Picture {
  pattern: HTMLCanvasElement,
  scenery: Square,
  layout: Layout,
  crowd: List<Chip> = [],
  tallies: List<Tally> = [],
  shapes: List<PaneShape> = [],
  // The try, the number of recuts and the forecast's pins that `shapes` was made for.
  shapes_key: (Int, Int, List<Point>)? = none,
  last_pour_tick: Int = 0,
  seconds: F64 = 0.0,
}

pub fn Picture.new() -> Picture {
  Picture { pattern: paint_tracery(), scenery: Square(), layout: Layout() }
}

// Catches up with the play, after `seconds` have passed.
pub fn Picture.update(edit self, play: Play, try_number: Int, scene: Scene, seconds: F64) {
  @crowd = play.town.crowd_at(scene.time)
  @tallies = count_votes(play.glass.panes, @crowd)
  wanted = (try_number, play.recuts, if scene.subject is :forecast(_) { scene.pins } else { [] })
  if @shapes_key != wanted {
    @shapes_key = wanted
    obstacles = play.town.crowd_at(1.0).map(chip => chip.at) + scene.pins
    @shapes = cut_shapes(play.glass.panes, @tallies, roomiest_points(play.glass.panes, obstacles))
  }

  for pane, tally in @tallies { @shapes[pane].follow(tally, seconds) }
  if not play.bead.is_on_frame() { @last_pour_tick = play.tick }
  @seconds += seconds
}

pub fn Picture.draw(edit self, pen: Pen, play: Play, scene: Scene) {
  point_camera(pen, scene.pull_back)
  pen.line_cap = :round
  pen.line_join = :round
  @scenery.draw_buildings(pen)
  @draw_window(pen, play, scene)
  if scene.pull_back > 0.0 { @draw_celebration(pen, play, scene.pull_back) }
}

fn point_camera(pen: Pen, pull_back: F64) {
  (width, height) = (F64(pen.canvas.width), F64(pen.canvas.height))
  distance = ease(pull_back / 0.7)
  scale = min(width, height) / (close_span + (wide_span - close_span) * distance)
  pen.set_transform(
    scale,
    0,
    0,
    scale,
    width / 2.0,
    height / 2.0 - wide_centre_y * distance * scale,
  )
}

fn Picture.draw_window(edit self, pen: Pen, play: Play, scene: Scene) {
  draw_frame(pen, scene.time)
  @draw_glass(pen, play, scene.time, 1.0 + 0.3 * scene.pull_back)
  for party in play.town.parties { draw_festivity(pen, party, scene.time, @seconds) }
  if scene.shows_ghosts { @draw_ghosts(pen, play) }
  draw_chalk_route(pen, scene.chalked)
  match scene.subject {
    :uncut(cursor) | :forecast(cursor) => @draw_planning(pen, play, scene, cursor)
    :running(aim) => @draw_running(pen, play, scene, aim)
    :rung => {
      draw_lead(pen, play.lines)
      @draw_above_lead(pen, play, scene)
    }
  }
}

// The player is working on the plan, so it's on top. A forecast's lead would hide the thread, and
// the waiting bead would hide a pin.
fn Picture.draw_planning(edit self, pen: Pen, play: Play, scene: Scene, cursor: Point?) {
  draw_lead(pen, play.lines)
  draw_thread(pen, scene.thread)
  @draw_above_lead(pen, play, scene)
  draw_bead(pen, Bead().at, @seconds)
  draw_pins(pen, scene.pins, label_size(pen))
  if cursor is some(at) { draw_cursor(pen, at, label_size(pen)) }
}

// Now the plan is only a guide. Real lead covers the thread, and no pin hides the bead or its aim.
fn Picture.draw_running(edit self, pen: Pen, play: Play, scene: Scene, aim: Point?) {
  draw_thread(pen, scene.thread)
  draw_lead(pen, play.lines)
  @draw_above_lead(pen, play, scene)
  if play.lines.last() is some(line) { draw_heat(pen, line, max(play.tick - @last_pour_tick, 0)) }
  draw_pins(pen, scene.pins, label_size(pen))
  if aim is some(at) { draw_aim(pen, at) }
  draw_bead(pen, play.bead.at, @seconds)
}

fn Picture.draw_above_lead(edit self, pen: Pen, play: Play, scene: Scene) {
  draw_rim(pen)
  for chip in @crowd { draw_chip(pen, chip) }
  if play.tick > 0 and scene.pull_back < 0.2 { @draw_labels(pen, play, scene.time) }
}

fn Picture.draw_glass(self, pen: Pen, play: Play, time: F64, brightness: F64) {
  draw_panes(pen, @shapes, brightness)
  pen.draw_image(@pattern, -window_radius, -window_radius, 2.0 * window_radius, 2.0 * window_radius)
  if play.tick == 0 { return }
  for pane, warning in play.warnings() {
    if warning is not none { draw_fractures(pen, @shapes[pane], time) }
  }
}

fn Picture.draw_ghosts(self, pen: Pen, play: Play) {
  for i, chip in play.town.crowd_at(1.0) {
    if chip.at.distance_to(@crowd[i].at) > 2.0 { draw_ghost(pen, chip) }
  }
}

// Labels and pins shrink with the window, but only as far as they can still be read.
fn label_size(pen: Pen) -> F64 {
  shorter_side = max(min(pen.canvas.client_width, pen.canvas.client_height), 1)
  max(0.64 * close_span / F64(shorter_side), 0.29)
}

fn Picture.draw_labels(edit self, pen: Pen, play: Play, time: F64) {
  (warnings, at_bell) = (play.warnings(), play.tallies_at_bell())
  pane_labels = List.filled_by(@shapes.size, pane => Label {
    heart: @shapes[pane].heart,
    keep_clear: if play.glass.panes.area(pane) < roomy_area { @shapes[pane].strips } else { [] },
    letter: wording.pane_name(pane),
    votes: @tallies[pane],
    warning: warnings[pane].map(flaw => wording.warning(flaw, at_bell[pane])),
  })

  people = @crowd.map(chip => chip.at) + play.town.parties.filter_map(party => band_at(party, time))
  draw_labels(pen, edit @layout, pane_labels, people, label_size(pen), close_span / 2.0 - 2.0)
}

fn Picture.draw_celebration(self, pen: Pen, play: Play, pull_back: F64) {
  sunshine = ease((pull_back - 0.3) / 0.5)
  on_the_ground(pen, 0.85 * sunshine, () => {
    @draw_glass(pen, play, play.time(), 1.3)
    draw_lead_shadow(pen, play.lines)
    for chip in @crowd { draw_chip(pen, chip) }
  })

  @scenery.draw_paving(pen)

  winner = count_seats(@tallies).leader()
  draw_banners(pen, winner, ease((pull_back - 0.6) / 0.4), @seconds)
  draw_onlookers(pen, play.town.roll(), winner, @seconds)
  draw_shafts(pen, play.glass.panes, @shapes, sunshine, @seconds)
}
