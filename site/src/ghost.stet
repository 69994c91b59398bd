// How the ghost keeps pace. Its flaps are the rival's own, so the player only decides when they
// show.
import ./dive { Dive }
import ./playback { Playhead, flaps_in }

// How far through the rival's flaps the ghost should be, when the player's have got to `playhead`.
// The two words of a turn start and end together, however many letters each has.
pub fn pace(dive: Dive, playhead: Playhead, rival: Dive) -> Playhead {
  // While the player swims a word, the ghost is in its own word of that turn, or else at its end.
  claim every turn, stroke in dive.strokes {
    if 0 <= playhead.flaps_done - flaps_in(dive.strokes[..turn]) < stroke.flaps.size {
      flaps_by(rival, turn) <= result.flaps_done <= flaps_by(rival, turn + 1)
    }
  }

  // At rest, it has swum one whole word for each of the player's, as far as it has any.
  claim if playhead.flaps_done >= flaps_in(dive.strokes) {
    result.flaps_done == flaps_by(rival, dive.strokes.size) and result.phase == 0.0
  }

  // It never makes a flap that the rival didn't.
  claim result.flaps_done <= flaps_in(rival.strokes)

  var remaining: Int = playhead.flaps_done, swum = 0
  for turn, stroke in dive.strokes {
    letters = (rival.strokes.get(turn) else break).flaps.size
    if remaining < stroke.flaps.size {
      share = (F64(remaining) + playhead.phase) / F64(stroke.flaps.size)
      progress = share * F64(letters)
      whole = progress.floor().to_int_clamped(0, letters)
      return Playhead(swum + whole, phase: progress - F64(whole))
    }

    remaining -= stroke.flaps.size
    swum += letters
  }

  Playhead(swum)
}

// The flaps in a rival's first words, or in all of them if it has fewer.
pub spec fn flaps_by(rival: Dive, words: Int) -> Int {
  flaps_in(rival.strokes[..words.clamp(0, rival.strokes.size)])
}
