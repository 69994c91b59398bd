// The canvas that the dive is played on.
import browser
import ./camera { Camera }
import ./game
import ./paint/brush { Pen }
import ./paint/octopus
import ./paint/scenery
import ./playback
import ./vector { Vector }

pub view Stage() {
  <canvas id="stage" role="img" aria-label="The canyon" on.mount={await animate(element)}></canvas>
}

fn animate(canvas: HTMLCanvasElement) {
  pen = canvas.get_context("2d") else return
  loop {
    now = await Window.next_frame()
    size = fit(canvas, pen)
    swimmer = playback.swimmer(game.flaps, game.swum)
    camera = Camera.framing([swimmer.position], size, Vector {}, Vector(560.0, 660.0))
    scenery.paint(pen, camera, game.dive.canyon, now / 1000.0)
    brush.through(pen, camera, () => octopus.paint(pen, swimmer, now / 1000.0))
  }
}

// Gives the canvas as many pixels as it covers on the screen, and returns its size in CSS pixels.
fn fit(canvas: HTMLCanvasElement, pen: Pen) -> Vector {
  size = Vector(F64(max(canvas.client_width, 1)), F64(max(canvas.client_height, 1)))
  ratio = min(window.device_pixel_ratio, 2.0)
  (width, height) = ((size.x * ratio).round(), (size.y * ratio).round())
  if F64(canvas.width) != width { canvas.width = width }
  if F64(canvas.height) != height { canvas.height = height }
  pen.set_transform(ratio, 0, 0, ratio, 0, 0)
  size
}
