// The canvas, and the loop that draws each frame on it.
import browser
import ./game
import ./paint/chips { draw_chip }
import ./paint/frame { draw_frame, draw_rim }
import ./paint/glazing { cut_shapes, draw_panes }
import ./paint/tracery { paint_tracery }

pub view Stage() {
  <canvas
    role="img"
    aria-label="The rose window"
    width="750"
    height="750"
    on.mount={draw(element)}
  ></canvas>
}

fn draw(canvas: HTMLCanvasElement) {
  pen = canvas.get_context("2d") else return
  pen.set_transform(3, 0, 0, 3, 375, 375)
  draw_frame(pen, 0.3)
  draw_panes(pen, cut_shapes(game.play.glass.panes, game.play.tallies()), 1.0)
  pen.draw_image(paint_tracery(), -100, -100, 200, 200)
  draw_rim(pen)
  for chip in game.play.crowd() { draw_chip(pen, chip) }
}
