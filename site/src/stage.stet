// The canvas, which hears the pointer and runs the loop of frames.
import browser
import ./camera
import ./game
import ./paint/picture { Picture, Scene, Subject, close_span }
import ./pinboard
import ./rules/plan { seat_for }
import ./rules/play { Play }
import ./rules/point { Point }

// A longer gap between frames counts as this long, so that a stall doesn't run the bead away.
const longest_frame_ms = 250.0

// However large the screen draws a pin, it can be picked up by its edge.
const least_reach = 4.5

pub view Stage() {
  live pinned = if pinboard.has_pins {
    ", with {pinboard.pins.size.with_noun("pin", "pins")}"
  } else {
    ""
  }

  <canvas
    role="img"
    aria-label="The rose window of {game.current.town.name}{@pinned}"
    class.driving={game.phase == :driving}
    class.pinning={game.phase == :planning}
    on.mount={await animate(element)}
    on.pointerdown={if event.button == 0 { press(event) }}
    on.pointermove={
      game.drag(event.id, point_of(event))
      pinboard.drag(event.id, point_of(event))
    }
    on.pointerup={
      game.release(event.id)
      pinboard.release(event.id)
    }
    on.pointercancel={
      game.release(event.id)
      pinboard.cancel(event.id)
    }
  ></canvas>
}

fn press(event: PointerEvent) {
  game.press(event.id, point_of(event))

  // These are in pixels. A finger is less exact than a mouse.
  (slack, reach) = if event.touch or event.pen { (8.0, 22.0) } else { (3.0, 14.0) }
  pixel = pixel_size(event)
  pinboard.press(event.id, point_of(event), slack * pixel, max(reach * pixel, least_reach))
}

fn pixel_size(event: PointerEvent) -> F64 { close_span / min(event.width, event.height) }

fn point_of(event: PointerEvent) -> Point {
  from_centre = Point(event.x - event.width / 2.0, event.y - event.height / 2.0)
  from_centre * pixel_size(event)
}

fn animate(canvas: HTMLCanvasElement) {
  pen = canvas.get_context("2d") else return
  var painting = Picture()
  var last_frame: F64? = none, seconds = 0.0
  loop {
    fit_to_screen(canvas)
    match pinboard.shown_forecast {
      some(forecast) => paint(edit painting, pen, forecast.play, seconds)
      none => paint(edit painting, pen, game.current, seconds)
    }

    now = await Window.next_frame()
    seconds = min(now - (last_frame else now), longest_frame_ms) / 1000.0
    last_frame = now
    game.pass_time(seconds)
  }
}

fn paint(edit painting: Picture, pen: CanvasRenderingContext2D, shown: Play, seconds: F64) {
  scene = current_scene()
  painting.update(shown, game.try_number, scene, seconds)
  painting.draw(pen, shown, scene)
}

fn current_scene() -> Scene {
  Scene {
    subject: current_subject(),
    time: game.time,
    pull_back: camera.pull_back,
    shows_ghosts: game.shows_ghosts,
    chalked: if game.shows_chalk and game.phase != :rung { game.round.route } else { [] },
    pins: if game.is_watching { [] } else { pinboard.shown_pins },
    thread: if game.is_watching { [] } else { pinboard.thread },
  }
}

fn current_subject() -> Subject {
  cursor: Point? = if pinboard.shows_cursor { seat_for(pinboard.cursor) } else { none }
  match game.phase {
    :planning if pinboard.shown_forecast is none => :uncut(cursor)
    :planning => :forecast(cursor)
    :driving | :paused => :running(game.aim)
    :rung => :rung
  }
}

fn fit_to_screen(canvas: HTMLCanvasElement) {
  ratio = min(window.device_pixel_ratio, 2.0)
  width = (F64(canvas.client_width) * ratio).to_int_clamped(1)
  height = (F64(canvas.client_height) * ratio).to_int_clamped(1)
  if canvas.width != width { canvas.width = width }
  if canvas.height != height { canvas.height = height }
}
