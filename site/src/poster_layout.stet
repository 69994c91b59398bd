// Where things go on the picture of a whole dive.
import ./camera { Camera }
import ./dive { Dive }
import ./keyboard { Side }
import ./playback
import ./swim
import ./vector { Vector }

pub const size = Vector(1100.0, 1300.0)
pub const label_width = 240.0

const top = 110.0
const bottom = 1230.0
const roomy_line = 36.0

// A word in the margin, with a line to `anchor` on the ribbon. These are in the poster's pixels.
pub data Label { stroke: Int, margin: Side, y: F64, line_height: F64, anchor: Vector }

// The view that fits the whole ribbon, and any rival's, under the title and between the labels.
pub fn camera_for(dive: Dive, rival: Dive? = none) -> Camera {
  flaps = playback.all_flaps(dive) + (rival.map(other => playback.all_flaps(other)) else [])
  ends = flaps.map(flap => Vector.at(flap.pose.at))
  room = Vector(size.x - 2.0 * label_width, bottom - top)
  (padding, least) = (Vector(50.0, 60.0), Vector(500.0, 900.0))
  fitted = Camera.framing([Vector.at(swim.start.at)] + ends, room, padding, least)
  lowered = Vector(0.0, (top + bottom - size.y) / 2.0 / fitted.scale)
  Camera { center: fitted.center - lowered, scale: fitted.scale, size }
}

// The words go in pairs, one to each margin, so that neither's line crosses the other's stretch of
// the ribbon. Each is as level with its own stretch as its neighbors allow.
pub fn labels(dive: Dive, rival: Dive? = none) -> List<Label> {
  // Every word of the dive has exactly one label, and there are no others.
  claim is_permutation(result.map(label => label.stroke), range_list(0, dive.strokes.size))

  lens = camera_for(dive, rival: rival)
  middles = dive.strokes.map(stroke => stroke.flaps[stroke.flaps.size / 2].pose.at)
  level = List.filled_by(middles.size, stroke => {
    anchor = lens.pixel_of(Vector.at(middles[stroke]))
    partner = min(if stroke % 2 == 0 { stroke + 1 } else { stroke - 1 }, middles.size - 1)
    is_leftmost = (middles[stroke].x, stroke) <= (middles[partner].x, partner)
    margin: Side = if is_leftmost { :left } else { :right }
    Label { stroke, margin, y: anchor.y, line_height: roomy_line, anchor }
  })

  left = level.filter(label => label.margin == :left)
  right = level.filter(label => label.margin == :right)
  prove level.map(label => label.stroke) == range_list(0, dive.strokes.size)
  proof permutation_partition(
    level,
    label => label.margin == :left,
    label => label.margin == :right,
  )
  proof permutation_map(left + right, level, label => label.stroke)
  spread(left) + spread(right)
}

// Moves each label below the one before it, while leaving room on the poster for those after it.
fn spread(level: [Label]) -> List<Label> {
  claim is_permutation(result.map(label => label.stroke), level.map(label => label.stroke))

  line_height = min(roomy_line, (bottom - top) / F64(max(level.size, 1)))
  var column = level.sorted_by(label => label.y), next_free = top
  count = column.size
  for at, edit label in column {
    lowest = bottom - F64(count - 1 - at) * line_height
    label.y = min(max(label.y, next_free), lowest)
    label.line_height = line_height
    next_free = label.y + line_height
  }

  column
}
