// The picture of a whole dive, as a ribbon of its words.
import browser
import ../band
import ../dive { Dive, Stroke }
import ../playback { Playhead, Swimmer }
import ../poster_layout { Label, size }
import ../rival { Outcome }
import ../vector { Vector }
import ./brush { Pen, abyss, fin_color, foam }
import ./octopus
import ./prey
import ./ribbon
import ./scenery

const inset = 40.0

pub fn paint(pen: Pen, dive: Dive, caption: Str, outcome: Outcome?) {
  // Each word is written once, at its own label.
  claim paint_label.calls.size == dive.strokes.size
  claim before paint_label(_, label, stroke) {
    poster_layout.labels(dive, rival: outcome?.rival_dive).get(paint_label.calls.size)?.stroke
        == label.stroke
      and dive.strokes.get(label.stroke) == stroke
  }

  // The ribbon is painted once, and it's this dive's.
  claim paint_dive.calls.size == 1
  claim before paint_dive(_, painted) { painted == dive }

  // So is the rival's, if a race has ended, and it goes underneath.
  claim paint_rival.calls.size == if outcome is none { 0 } else { 1 }
  claim before paint_rival(_, painted) {
    painted == outcome?.rival_dive and paint_dive.calls.size == 0
  }

  rival = copy outcome?.rival_dive
  camera = poster_layout.camera_for(dive, rival: rival)
  scenery.paint(pen, camera, dive.canyon, 0.0)

  // The canyon is dimmed, so that the ribbon is the light in it.
  pen.fill_style = abyss.css(0.25)
  pen.fill_rect(0, 0, size.x, size.y)

  for label in poster_layout.labels(dive, rival: rival) {
    paint_label(pen, label, dive.strokes[label.stroke])
  }

  // The glow goes first, or it would wash out the rival's ribbon.
  brush.through(pen, camera, () => ribbon.paint_glow(pen, band.pieces(dive)))
  if rival is some(raced) { brush.through(pen, camera, () => paint_rival(pen, raced)) }
  brush.through(pen, camera, () => paint_dive(pen, dive))
  paint_title(pen, caption)
  if outcome is some(ended) { paint_outcome(pen, ended) }
}

fn paint_rival(pen: Pen, rival: Dive) {
  claim ribbon.paint_pale.calls.size == 1
  claim before ribbon.paint_pale(_, drawn) {
    band.keys_of(drawn) == playback.keys_typed(rival.strokes)
  }

  octopus.paint_ghost(pen, past_the_end(rival), 0.0)
  ribbon.paint_pale(pen, band.pieces(rival))
}

// An octopus is a little past the end of its ribbon, where it hides no letter.
fn past_the_end(dive: Dive) -> Swimmer {
  flaps = playback.all_flaps(dive)
  var swimmer = playback.swimmer(flaps, Playhead(flaps.size))
  swimmer.position += Vector.along(swimmer.angle) * 105.0
  swimmer
}

fn paint_dive(pen: Pen, dive: Dive) {
  claim ribbon.paint.calls.size == 1
  claim before ribbon.paint(_, drawn) { band.keys_of(drawn) == playback.keys_typed(dive.strokes) }

  octopus.paint(pen, past_the_end(dive), 0.0)

  for stroke in dive.strokes.filter(stroke => stroke.bite is not none) {
    prey.paint_reach(pen, stroke.food.prey, Vector.at(stroke.food.at), true)
    prey.paint(pen, stroke.food.prey, Vector.at(stroke.food.at), 0.0)
  }

  ribbon.paint(pen, band.pieces(dive))
}

fn paint_label(pen: Pen, label: Label, stroke: Stroke) {
  pen.font = "700 {label.line_height * 0.68}px ui-monospace, Menlo, Consolas, monospace"
  pen.text_align = :left
  natural_pitch = pen.measure_text("M").width * 1.1
  pitch = min(natural_pitch, (poster_layout.label_width - inset) / F64(stroke.flaps.size))
  width = pitch * F64(stroke.flaps.size)
  left = if label.margin == :left { inset } else { size.x - inset - width }
  for at, flap in stroke.flaps {
    pen.fill_style = fin_color(flap.side).css()
    baseline = label.y + label.line_height * 0.23
    pen.fill_text("{Char(flap.letter)}".upper_ascii(), left + F64(at) * pitch, baseline, pitch)
  }

  inner_end = if label.margin == :left { left + width + 8.0 } else { left - 10.0 }
  brush.polyline(pen, [Vector(inner_end, label.y), label.anchor])
  brush.stroke(pen, foam.css(0.18), 1.5)
}

fn paint_title(pen: Pen, caption: Str) {
  pen.font = "italic 700 46px 'Iowan Old Style', Palatino, Georgia, serif"
  pen.text_align = :left
  pen.fill_style = brush.coral.css()
  pen.fill_text("Left Fin,", inset, 72)
  pen.fill_style = brush.aqua.css()
  pen.fill_text("Right Fin", inset + pen.measure_text("Left Fin, ").width, 72)

  pen.font = "24px system-ui, sans-serif"
  pen.text_align = :right
  pen.fill_style = foam.css(0.85)
  pen.fill_text(caption, size.x - inset, 68)
}

fn paint_outcome(pen: Pen, outcome: Outcome) {
  pen.font = "italic 700 34px 'Iowan Old Style', Palatino, Georgia, serif"
  pen.text_align = :left
  pen.fill_style = (if outcome.verdict == :win { brush.gold } else { brush.pale }).css()
  pen.fill_text(outcome.sentence(), inset, size.y - 24.0)
}
