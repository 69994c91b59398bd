// Colors and small strokes that all the drawings share.
import browser
import math { tau }
import ../camera { Camera }
import ../canyon { whole_meters }
import ../keyboard { Side }
import ../vector { Vector }

pub type Pen = CanvasRenderingContext2D

pub data Color { red: Int, green: Int, blue: Int }

pub fn Color.new(red: Int, green: Int, blue: Int) -> Color { Color { red, green, blue } }

pub fn Color.css(self, opacity: F64 = 1.0) -> Text {
  "rgb({@red} {@green} {@blue} / {opacity.round_to(3)})"
}

// style.css has these four too.
pub const coral = Color(255, 138, 150)
pub const aqua = Color(94, 230, 224)
pub const gold = Color(255, 216, 120)
pub const pale = Color(214, 222, 255)

pub const violet = Color(170, 150, 255)
pub const foam = Color(226, 240, 255)
pub const abyss = Color(4, 8, 20)

pub table fin_color(side: Side) -> Color {
  :left  => coral
  :right => aqua
}

pub table outward(side: Side) -> F64 {
  :left  => -1.0
  :right => 1.0
}

// Runs `draw` with the pen measuring in the canyon's meters.
pub fn through(pen: Pen, camera: Camera, draw: fn()) {
  pen.save()
  pen.scale(camera.scale, camera.scale)
  pen.translate(-camera.top_left().x, -camera.top_left().y)
  pen.line_cap = :round
  pen.line_join = :round
  draw()
  pen.restore()
}

pub fn fill(pen: Pen, color: Str) {
  pen.fill_style = color
  pen.fill()
}

pub fn stroke(pen: Pen, color: Str, width: F64) {
  pen.stroke_style = color
  pen.line_width = width
  pen.stroke()
}

pub fn circle(pen: Pen, center: Vector, radius: F64) {
  pen.begin_path()
  pen.arc(center.x, center.y, radius, 0, tau)
}

pub fn polyline(pen: Pen, points: [Vector]) {
  pen.begin_path()
  for point in points { pen.line_to(point.x, point.y) }
}

pub fn curve(pen: Pen, from: Vector, bend: Vector, to: Vector) {
  pen.begin_path()
  pen.move_to(from.x, from.y)
  pen.quadratic_curve_to(bend.x, bend.y, to.x, to.y)
}

pub fn dot(pen: Pen, center: Vector, radius: F64, color: Str) {
  circle(pen, center, radius)
  fill(pen, color)
}

pub fn glow(pen: Pen, center: Vector, radius: F64, color: Color, strength: F64) {
  light = pen.create_radial_gradient(center.x, center.y, 0, center.x, center.y, radius)
  light.add_color_stop(0, color.css(strength))
  light.add_color_stop(0.45, color.css(strength * 0.3))
  light.add_color_stop(1, color.css(0.0))
  pen.fill_style = light
  circle(pen, center, radius)
  pen.fill()
}

// A number from 0 to 1 that looks random, but is the same in every frame for the same arguments.
pub fn scatter(index: Int, salt: Int) -> F64 {
  ((F64(index) * 12.9898 + F64(salt) * 78.233).sin() * 43758.5453).floor_mod(1.0)
}

// Scenery comes in rows, `spacing` meters apart. These are the rows that could be in view.
pub fn rows_in_view(camera: Camera, spacing: Int) -> List<Int> {
  first = whole_meters(camera.top_left().y).floor_div(spacing) - 1
  last = whole_meters(camera.bottom_right().y).floor_div(spacing) + 2
  List.filled_by(last - first + 1, row => first + row)
}

// A capital letter, upright and centered, whichever way the path under it goes.
pub fn letter(pen: Pen, lowercase: u8, at: Vector, size: Int, color: Str) {
  pen.font = "700 {size}px ui-rounded, system-ui, sans-serif"
  pen.text_align = :center
  pen.fill_style = color
  pen.fill_text("{Char(lowercase)}".upper_ascii(), at.x, at.y + F64(size) * 0.36)
}
