import browser
import ../swim { Flap }
import ../vector { Vector }
import ./brush { Pen, abyss, foam }

// The path of the letters typed so far, as a bead where each flap will end. The beads are hollow
// until the letters make a word that can be played.
pub fn paint(pen: Pen, flaps: [Flap], is_playable: Bool) {
  last = flaps.last() else return
  brush.polyline(pen, flaps.map(flap => Vector.at(flap.pose.at)))
  brush.stroke(pen, foam.css(0.45), 2.0)
  paint_heading(pen, Vector.at(last.pose.at), swim.radians(last.pose.heading))
  for flap in flaps {
    (at, color) = (Vector.at(flap.pose.at), brush.fin_color(flap.side))
    if is_playable { brush.glow(pen, at, 38.0, color, 0.5) }
    brush.dot(pen, at, 14.5, if is_playable { color.css() } else { abyss.css(0.85) })
    brush.stroke(pen, color.css(), 1.5)
    brush.letter(pen, flap.letter, at, 16, if is_playable { abyss.css() } else { color.css() })
  }
}

// An arrowhead for the way that the octopus will be left facing.
fn paint_heading(pen: Pen, at: Vector, angle: F64) {
  ahead = Vector.along(angle)
  (base, across) = (at + ahead * 23.0, ahead.turned() * 9.0)
  brush.polyline(pen, [base + across, at + ahead * 33.0, base - across])
  brush.stroke(pen, foam.css(0.9), 3.0)
}
