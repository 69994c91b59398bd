// The canvas that the dive is played on.
import browser
import ./band
import ./current
import ./draft
import ./paint/brush { Pen }
import ./paint/scene { Motion, Scene }
import ./playheads
import ./vector { Vector }

live ribbon = band.pieces(current.dive)
live ghost_ribbon = current.rival.map(rival => band.pieces(rival.dive)) else []

pub view Stage() {
  <canvas id="stage" role="img" aria-label="The canyon" on.mount={await animate(element)}></canvas>
}

fn animate(canvas: HTMLCanvasElement) {
  pen = canvas.get_context("2d", alpha: false) else return
  var motion = Motion(), last_frame: F64? = none
  loop {
    now = await Window.next_frame()
    var seconds = min(now - (last_frame else now), 250.0) / 1000.0
    last_frame = now

    // With nothing remembered and no time passing, the camera cuts and the scenery keeps still.
    if Window.matches_media("(prefers-reduced-motion: reduce)") {
      motion = Motion()
      seconds = 0.0
    }

    paint_frame(pen, edit motion, fit(canvas, pen), covered_height(canvas), seconds)
  }
}

fn paint_frame(pen: Pen, edit motion: Motion, size: Vector, covered: F64, seconds: F64) {
  shown = Scene {
    dive: current.dive,
    swimmer: playheads.swimmer,
    meal: playheads.meal,
    wake: @ribbon[..playheads.flaps_done],
    preview: draft.preview,
    is_playable: draft.refusal is none,
    is_on_target: draft.is_on_target,
    ghost: if current.rival is none { none } else { playheads.ghost_swimmer },
    ghost_wake: @ghost_ribbon[..playheads.ghost_flaps_done],
  }

  motion.follow(shown, size, seconds)
  scene.paint(pen, shown, motion, covered)
}

// How far down the canvas the header and the gauges reach.
fn covered_height(canvas: HTMLCanvasElement) -> F64 {
  bottom = document.element("div#readings").get_bounding_client_rect().bottom
  max(bottom - canvas.get_bounding_client_rect().top, 0.0)
}

// Gives the canvas as many pixels as it covers on the screen, and returns its size in CSS pixels.
fn fit(canvas: HTMLCanvasElement, pen: Pen) -> Vector {
  size = Vector(F64(max(canvas.client_width, 1)), F64(max(canvas.client_height, 1)))
  ratio = min(window.device_pixel_ratio, 2.0)
  (width, height) = ((size.x * ratio).round(), (size.y * ratio).round())
  if F64(canvas.width) != width { canvas.width = width }
  if F64(canvas.height) != height { canvas.height = height }
  pen.set_transform(ratio, 0, 0, ratio, 0, 0)
  size
}
