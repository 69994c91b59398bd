// The canyon's walls and floor, and what grows on them.
import browser
import ../camera { Camera }
import ../canyon { Canyon, floor_depth }
import ../keyboard { Side }
import ../vector { Vector }
import ./brush { Pen, aqua, coral, outward, scatter, violet }

const crag_height = 30

// The rules keep the octopus's middle in open water, so rock is drawn back to clear its body.
const clearance = 44.0

fn crag(canyon: Canyon, side: Side, row: Int, layer: Int) -> Vector {
  depth = row * crag_height
  gap = canyon.gap_at(depth)
  wall = if side == :left { gap.left } else { gap.right }
  salt = layer * 2 + Int(side)
  roughness = 18.0 * scatter(row, salt) + 26.0 * scatter(row.floor_div(3), salt + 20)
  flare = F64(min(depth + 60, 0)).powi(2) / 170.0
  Vector(F64(wall) + outward(side) * (clearance + roughness + flare), F64(depth))
}

// Traces a wall whose face is `setback` meters back, out to beyond the edge of the picture.
fn trace_wall(pen: Pen, camera: Camera, canyon: Canyon, side: Side, layer: Int, setback: F64) {
  shift = Vector(outward(side) * setback, 0.0)
  face = brush.rows_in_view(camera, crag_height).map(row => crag(canyon, side, row, layer) + shift)
  edge = outward(side) * (camera.size.x / camera.scale + 3000.0)
  brush.polyline(pen, face)
  pen.line_to(edge, face[face.size - 1].y)
  pen.line_to(edge, face[0].y)
}

pub fn paint_distant_walls(pen: Pen, camera: Camera, canyon: Canyon, layer: Int) {
  for side in Side.all {
    trace_wall(pen, camera, canyon, side, layer + 5, 0.0)
    brush.fill(pen, "rgb(5 14 40 / 0.17)")
  }
}

pub fn paint_walls(pen: Pen, camera: Camera, canyon: Canyon, time: F64) {
  paint_floor(pen, canyon, time)
  for side in Side.all {
    for row in brush.rows_in_view(camera, crag_height) {
      if scatter(row, 30 + Int(side)) > 0.24 or row * crag_height > floor_depth { continue }
      lean = -outward(side) * 0.8
      paint_sea_fan(pen, crag(canyon, side, row, 0), lean, row * 2 + Int(side), time)
    }

    for layer, color in ["#0e1c3c", "#0a152f", "#070f23", "#050a19"] {
      trace_wall(pen, camera, canyon, side, layer, F64(layer * (layer + 2)) * 14.0)
      brush.fill(pen, color)
      brush.stroke(pen, "rgb(110 170 255 / {0.3 / F64(1 + layer * 3)})", 1.5)
    }
  }
}

fn paint_floor(pen: Pen, canyon: Canyon, time: F64) {
  middle = Vector(F64(canyon.gap_at(floor_depth).middle()), F64(floor_depth) + clearance)
  dunes =
    List.filled_by(21, step => middle + Vector(F64(step - 10) * 50.0, 20.0 * scatter(step, 40)))
  for step in 1..dunes.size by 3 { paint_sea_fan(pen, dunes[step], 0.0, step, time) }
  brush.polyline(pen, dunes + [middle + Vector(500.0, 5000.0), middle + Vector(-500.0, 5000.0)])
  brush.fill(pen, "#0a152f")
  brush.stroke(pen, "rgb(110 170 255 / 0.3)", 1.5)
}

// A spray of stalks with shining tips. `lean` is in radians from upright.
fn paint_sea_fan(pen: Pen, root: Vector, lean: F64, seed: Int, time: F64) {
  color = [aqua, violet, coral][seed.floor_mod(3)]
  size = 24.0 + 26.0 * scatter(seed, 41)
  brush.glow(pen, root, size * 2.2, color, 0.2)
  for stalk in -2..=2 {
    angle = lean + F64(stalk) * 0.3 + 0.1 * (time + F64(seed + stalk)).sin()
    length = size * (0.7 + 0.5 * scatter(seed, stalk))
    tip = root + Vector(angle.sin(), -angle.cos()) * length
    brush.curve(pen, root, Vector(tip.x, root.y - length * 0.2), tip)
    brush.stroke(pen, color.css(0.35), 2.0)
    brush.dot(pen, tip, 2.4, color.css(0.85))
  }
}
