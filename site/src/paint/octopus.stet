// The dumbo octopus, which swims with its webbed arms spread ahead of it. It's upright when it
// heads straight down, and the left hand's fin is then on the left of the screen.
import browser
import math { pi, tau }
import ../camera { Marker }
import ../keyboard { Side }
import ../playback { Swimmer }
import ../vector { Vector }
import ./brush { Color, Pen }

const arm_count = 8

data Look { skin: Color, webbing: Color, cheeks: Color, left_fin: Color, right_fin: Color }

const living = Look {
  skin: Color(255, 222, 196),
  webbing: Color(238, 160, 150),
  cheeks: brush.coral,
  left_fin: brush.fin_color(:left),
  right_fin: brush.fin_color(:right),
}

const ghostly = Look {
  skin: brush.pale,
  webbing: brush.violet,
  cheeks: brush.violet,
  left_fin: brush.pale,
  right_fin: brush.pale,
}

pub fn paint(pen: Pen, swimmer: Swimmer, time: F64) { paint_as(pen, living, swimmer, time, 1.0) }

// The ghost is a little larger, so that it shows even when the player is right on top of it.
pub fn paint_ghost(pen: Pen, swimmer: Swimmer, time: F64) {
  pen.save()
  pen.global_alpha = 0.45
  paint_as(pen, ghostly, swimmer, time + 1.0, 1.28)
  pen.restore()
}

// A small ghost in a bubble, with an arrowhead toward the real one.
pub fn paint_marker(pen: Pen, marker: Marker) {
  (base, across) = (marker.at + marker.way * 16.0, marker.way.turned() * 8.0)
  brush.polyline(pen, [base + across, marker.at + marker.way * 28.0, base - across])
  brush.fill(pen, brush.pale.css())
  brush.dot(pen, marker.at, 17.0, brush.abyss.css(0.85))
  brush.stroke(pen, brush.pale.css(), 1.5)
  small = Swimmer { position: marker.at + Vector(0.0, 4.0), angle: 0.0, flap: none, phase: 0.0 }
  paint_as(pen, ghostly, small, 0.0, 0.22)
}

fn paint_as(pen: Pen, look: Look, swimmer: Swimmer, time: F64, size: F64) {
  effort = if swimmer.flap is none { 0.0 } else { (swimmer.phase * pi).sin() }
  brush.glow(pen, swimmer.position, 190.0 * size, look.skin, 0.2)
  pen.save()
  pen.translate(swimmer.position.x, swimmer.position.y)
  pen.rotate(-swimmer.angle)
  pen.scale(size, size)
  pen.translate(0, -22.0 + 2.0 * (time * 1.6).sin())
  for side in Side.all {
    paint_fin(pen, look, side, if swimmer.flap?.side == side { effort } else { 0.0 })
  }

  paint_body(pen, look, effort, time)
  paint_face(pen, look, time)
  pen.restore()
}

// A fin at rest keeps quite still, so that any movement of it is a flap.
fn paint_fin(pen: Pen, look: Look, side: Side, effort: F64) {
  color = if side == :left { look.left_fin } else { look.right_fin }
  pen.save()
  pen.scale(brush.outward(side), 1)
  pen.translate(24, -24)
  pen.rotate(1.25 * effort - 0.45)
  brush.glow(pen, Vector(22.0, 0.0), 40.0 + 36.0 * effort, color, 0.35 + 0.5 * effort)
  pen.begin_path()
  pen.move_to(-4, -6)
  pen.bezier_curve_to(14, -10, 38, -24, 39, -1)
  pen.bezier_curve_to(39, 18, 12, 13, -4, 6)
  brush.fill(pen, color.css())
  pen.begin_path()
  pen.ellipse(22, -1, 11, 6, 0, 0, tau)
  brush.fill(pen, "rgb(255 255 255 / 0.35)")
  pen.restore()
}

// The tips of the arms, from right to left. They ripple at rest, and draw together in a flap.
fn arm_tips(effort: F64, time: F64) -> List<Vector> {
  spread = 50.0 - 11.0 * effort + 3.0 * (time * 1.6).cos()
  List.filled_by(arm_count, arm => {
    across = 1.0 - 2.0 * F64(arm) / F64(arm_count - 1)
    ripple = 3.0 * (time * 2.6 + F64(arm) * 1.2).sin()
    Vector(across * spread, 48.0 - 14.0 * across * across + 7.0 * effort + ripple)
  })
}

fn paint_body(pen: Pen, look: Look, effort: F64, time: F64) {
  tips = arm_tips(effort, time)
  pen.begin_path()
  pen.arc(0, -10, 33, pi, 0)
  pen.bezier_curve_to(33, 8, 26, 22, tips[0].x, tips[0].y)
  for arm in 1..arm_count {
    web = tips[arm - 1].toward(tips[arm], 0.5) * 0.72
    pen.quadratic_curve_to(web.x, web.y, tips[arm].x, tips[arm].y)
  }

  pen.bezier_curve_to(-26, 22, -33, 8, -33, -10)
  shade = pen.create_linear_gradient(0, -30, 0, 55)
  shade.add_color_stop(0, look.skin.css())
  shade.add_color_stop(1, look.webbing.css())
  pen.fill_style = shade
  pen.stroke_style = shade
  pen.line_width = 5
  pen.fill()
  pen.stroke()
  for tip in tips {
    brush.curve(pen, Vector(tip.x * 0.45, 17.0), Vector(tip.x * 0.6, tip.y * 0.7), tip)
    brush.stroke(pen, look.skin.css(0.5), 2.5)
  }
}

fn paint_face(pen: Pen, look: Look, time: F64) {
  is_blinking = time.floor_mod(4.5) > 4.35
  for side in Side.all {
    x = brush.outward(side) * 15.0
    brush.glow(pen, Vector(x * 1.55, 1.0), 10.0, look.cheeks, 0.8)
    pen.begin_path()
    pen.ellipse(x, -9, 6.5, if is_blinking { 1.2 } else { 7.5 }, 0, 0, tau)
    brush.fill(pen, "#241634")
    if not is_blinking { brush.dot(pen, Vector(x + 2.0, -11.5), 2.4, "white") }
  }

  brush.curve(pen, Vector(-4.0, -1.0), Vector(0.0, 4.0), Vector(4.0, -1.0))
  brush.stroke(pen, "#7a3c48", 1.8)
}
