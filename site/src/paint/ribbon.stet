// The glowing ribbon of words.
import browser
import math { tau }
import ../band { Piece }
import ../vector { Vector }
import ./brush { Color, Pen, fin_color, scatter }

const halo = Color(80, 80, 235)

// The light isn't added up, or a tangle in the ribbon would burn out to white.
pub fn paint_glow(pen: Pen, pieces: [Piece]) {
  for piece in pieces { brush.glow(pen, piece.center(), 220.0, halo, 0.15) }
  for piece in pieces {
    brush.glow(pen, piece.center(), 85.0, fin_color(piece.side), 0.5)
  }

  for at, piece in pieces { paint_motes(pen, piece, at) }
}

// Where the ribbon crosses itself, the later part lies on top. Each letter waits for the piece
// after its own, which could otherwise cover a corner of it.
pub fn paint(pen: Pen, pieces: [Piece]) {
  claim brush.letter.calls.size == pieces.size
  claim before brush.letter(_, letter, _, _, _) {
    pieces.get(brush.letter.calls.size)?.letter == letter
  }

  for at in 0..=pieces.size {
    if pieces.get(at) is some(piece) { paint_silk(pen, piece) }
    if pieces.get(at - 1) is some(piece) {
      brush.letter(pen, piece.letter, piece.center(), 33, "white")
    }
  }
}

// A rival's ribbon has no glow, and no colors for its sides.
pub fn paint_pale(pen: Pen, pieces: [Piece]) {
  claim brush.letter.calls.size == pieces.size
  claim before brush.letter(_, letter, _, _, _) {
    pieces.get(brush.letter.calls.size)?.letter == letter
  }

  for at in 0..=pieces.size {
    if pieces.get(at) is some(piece) { paint_gauze(pen, piece) }
    if pieces.get(at - 1) is some(piece) {
      brush.letter(pen, piece.letter, piece.center(), 30, brush.pale.css())
    }
  }
}

// This covers what it crosses, or a tangle would burn out to white.
fn paint_gauze(pen: Pen, piece: Piece) {
  brush.polyline(pen, piece.outline())
  brush.fill(pen, "rgb(84 90 138 / 0.9)")
  for way in [-1.0, 1.0] {
    brush.polyline(pen, piece.edge(way))
    brush.stroke(pen, brush.pale.css(0.7), 3.0)
  }
}

// In play the ribbon is only a faint wake, so that it isn't mistaken for the preview.
pub fn paint_wake(pen: Pen, pieces: [Piece]) {
  for piece in pieces {
    color = fin_color(piece.side)
    brush.polyline(pen, piece.outline())
    brush.fill(pen, color.css(0.13))
    brush.letter(pen, piece.letter, piece.center(), 20, color.css(0.7))
  }
}

// The ghost's wake has neither its letters nor their sides.
pub fn paint_ghost_wake(pen: Pen, pieces: [Piece]) {
  claim brush.letter never called

  for piece in pieces {
    brush.polyline(pen, piece.outline())
    brush.fill(pen, brush.pale.css(0.11))
  }
}

fn paint_silk(pen: Pen, piece: Piece) {
  color = fin_color(piece.side)
  brush.polyline(pen, piece.outline())

  // The glow is shaded here first, so that a white letter can be read on it.
  brush.fill(pen, "rgb(12 16 70 / 0.85)")
  brush.fill(pen, color.css(0.3))
  for way in [-1.0, 1.0] {
    brush.polyline(pen, piece.edge(way))
    brush.stroke(pen, color.css(0.18), 15.0)
    brush.stroke(pen, color.css(), 5.0)
  }
}

// Plankton that the flap stirred into light.
fn paint_motes(pen: Pen, piece: Piece, seed: Int) {
  for mote in 0..6 {
    offset =
      Vector.along(tau * scatter(seed, mote)) * (40.0 + 110.0 * scatter(seed, mote + 10).powi(2))
    brush.glow(pen, piece.center() + offset, 3.0 + F64(mote), fin_color(piece.side), 1.0)
  }
}
