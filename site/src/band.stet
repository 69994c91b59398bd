// The shape of the ribbon. Each letter has a piece of it, centered where its flap ended, and the
// ribbon twists to a point between words.
import math { pi }
import ./dive { Dive }
import ./keyboard { Side }
import ./playback
import ./swim
import ./vector { Vector }

const half_width = 27.0
const rungs_in_piece = 8

// A line across the ribbon, which reaches from `middle - across` to `middle + across`.
pub data Rung { middle: Vector, across: Vector }

pub data Piece { letter: u8, side: Side, rungs: List<Rung> }

pub fn Piece.center(self) -> Vector { @rungs[rungs_in_piece / 2].middle }

// `way` is 1 for one edge, and -1 for the other.
pub fn Piece.edge(self, way: F64) -> List<Vector> {
  @rungs.map(rung => rung.middle + rung.across * way)
}

pub fn Piece.outline(self) -> List<Vector> { @edge(1.0) + @edge(-1.0).reversed() }

pub spec fn keys_of(ribbon: [Piece]) -> [(u8, Side)] {
  ribbon.map(piece => (piece.letter, piece.side))
}

pub fn pieces(dive: Dive) -> List<Piece> {
  // The ribbon spells every word of the dive once, in order, with each letter on its own side.
  claim keys_of(result) == playback.keys_typed(dive.strokes)

  route = route_of(dive)
  var found = List<Piece>()
  for turn, stroke in dive.strokes {
    invariant keys_of(found) == playback.keys_typed(dive.strokes[..turn])

    spec earlier = keys_of(found)
    spec word = stroke.word.bytes.map(letter => (letter, stroke.layout.side_of(letter)))
    for at, flap in stroke.flaps {
      invariant keys_of(found) == earlier + word[..at]

      corner = route[found.size..found.size + 3]
      rungs = List.filled_by(rungs_in_piece + 1, step => {
        share = F64(step) / F64(rungs_in_piece)
        along_word = F64(at) + share
        rung_at(corner, share, taper(min(along_word, F64(stroke.flaps.size) - along_word)))
      })

      found.push(Piece { letter: flap.letter, side: flap.side, rungs })
    }
  }

  found
}

// The start, the end of each flap, and one more step so that the last letter has a whole piece.
fn route_of(dive: Dive) -> List<Vector> {
  ends = playback.all_flaps(dive).map(flap => Vector.at(flap.pose.at))
  angle = swim.radians(dive.pose().heading)
  beyond = Vector.at(dive.pose().at) + Vector.along(angle) * 48.0
  [Vector.at(swim.start.at)] + ends + [beyond]
}

// Rounds off the corner that three points make, from the middle of one leg to that of the other.
fn rung_at(corner: [Vector], share: F64, reach: F64) -> Rung {
  entering = corner[0].toward(corner[1], 0.5 + share / 2.0)
  leaving = corner[1].toward(corner[2], share / 2.0)
  across = (leaving - entering).direction().turned() * reach
  Rung { middle: entering.toward(leaving, share), across }
}

// The ribbon's half width, this many letters from the nearer end of a word.
fn taper(letters: F64) -> F64 { half_width * (min(letters / 0.8, 1.0) * pi / 2.0).sin() }
