// The glowing ribbon of words.
import browser
import ../band { Piece }
import ./brush { Pen, fin_color, foam }

pub fn paint(pen: Pen, pieces: [Piece]) {
  pen.save()
  pen.global_composite_operation = :lighter
  for piece in pieces {
    brush.glow(pen, piece.center(), 100.0, fin_color(piece.side), 0.3)
  }

  pen.global_composite_operation = :source_over
  for piece in pieces { paint_silk(pen, piece) }
  for piece in pieces {
    brush.letter(pen, piece.letter, piece.center(), 31, "#0a1030")
  }

  pen.restore()
}

// In play the ribbon is only a faint wake, so that it isn't mistaken for the preview.
pub fn paint_wake(pen: Pen, pieces: [Piece]) {
  for piece in pieces {
    color = fin_color(piece.side)
    brush.polyline(pen, piece.outline())
    brush.fill(pen, color.css(0.13))
    brush.letter(pen, piece.letter, piece.center(), 20, color.css(0.7))
  }
}

fn paint_silk(pen: Pen, piece: Piece) {
  color = fin_color(piece.side).css()
  brush.polyline(pen, piece.outline())
  brush.fill(pen, color)

  // The outline closes the hairline that would show between one piece and the next.
  brush.stroke(pen, color, 1.5)
  for way in [-1.0, 1.0] {
    brush.polyline(pen, piece.edge(way))
    brush.stroke(pen, foam.css(), 2.5)
  }
}
