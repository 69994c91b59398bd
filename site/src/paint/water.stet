// The water, and what floats in it.
import browser
import math { pi }
import ../camera { Camera }
import ../canyon { floor_depth }
import ../vector { Vector }
import ./brush { Pen, aqua, foam, scatter, violet }

pub fn paint_depths(pen: Pen, camera: Camera) {
  shade = pen.create_linear_gradient(0, -400, 0, floor_depth)
  shade.add_color_stop(0, "#1a6c8f")
  shade.add_color_stop(0.2, "#0f4070")
  shade.add_color_stop(0.55, "#14245a")
  shade.add_color_stop(1, "#1c1240")
  pen.fill_style = shade
  (corner, span) = (camera.top_left(), camera.size / camera.scale)
  pen.fill_rect(corner.x, corner.y, span.x, span.y)
}

pub fn paint_daylight(pen: Pen, time: F64) {
  light = pen.create_linear_gradient(0, -500, 0, 700)
  light.add_color_stop(0, foam.css(0.09))
  light.add_color_stop(1, foam.css(0.0))
  pen.fill_style = light
  for ray in 0..9 {
    x = F64(ray - 4) * 85.0 + 30.0 * (time * 0.2 + F64(ray) * 2.0).sin()
    width = 30.0 + 130.0 * scatter(ray, 1)
    foot = Vector(x * 2.2 + 100.0, 700.0)
    brush.polyline(pen, [Vector(x * 0.4 - 150.0, -1100.0), foot, foot + Vector(width, 0.0)])
    pen.fill()
  }
}

// The current across the canyon's mouth, which turns back an octopus that swims up into it.
pub fn paint_current(pen: Pen, time: F64) {
  for strand in 0..3 {
    ripple = List.filled_by(61, step => {
      x = F64(step - 30) * 20.0
      Vector(x, -100.0 - F64(strand) * 9.0 + 5.0 * (x / 60.0 - time + F64(strand) * 1.7).sin())
    })

    brush.polyline(pen, ripple)
    brush.stroke(pen, foam.css(0.13), 1.5)
  }
}

pub fn paint_snow(pen: Pen, camera: Camera, time: F64) {
  // The flakes sink forever, so the rows to draw are those that began further up.
  sunk = Vector(0.0, time * 9.0)
  for flake in brush.rows_in_view(Camera { ..camera, center: camera.center - sunk }, 7) {
    x = 2200.0 * (scatter(flake, 2) - 0.5) + 10.0 * (time * 0.5 + F64(flake)).sin()
    size = scatter(flake, 3)
    brush.dot(pen, Vector(x, F64(flake * 7)) + sunk, 0.8 + 1.4 * size, foam.css(0.1 + 0.3 * size))
  }
}

pub fn paint_jellyfish(pen: Pen, camera: Camera, time: F64) {
  for row in brush.rows_in_view(camera, 230) {
    beat = time * 1.3 + F64(row) * 2.0
    at = Vector(1500.0 * (scatter(row, 4) - 0.5), F64(row * 230) + 14.0 * beat.cos())
    radius = (16.0 + 16.0 * scatter(row, 5)) * (1.0 + 0.08 * beat.sin())
    color = if row % 2 == 0 { violet } else { aqua }
    brush.glow(pen, at, radius * 3.5, color, 0.12)
    pen.begin_path()
    pen.ellipse(at.x, at.y, radius, radius * 0.85, 0, pi, 0)
    brush.fill(pen, color.css(0.22))
    for arm in -2..=2 {
      root = at + Vector(F64(arm) * radius * 0.35, 0.0)
      sway = 9.0 * (beat + F64(arm)).sin()
      brush.curve(pen, root, root + Vector(sway, radius), root + Vector(-sway, radius * 2.6))
      brush.stroke(pen, color.css(0.16), 1.5)
    }
  }
}
