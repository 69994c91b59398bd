// A rival is someone's finished dive, which a player can race.
import json { Json }
import ./canyon { CanyonNumber }
import ./dive { Dive, courses_eaten }
import ./logbook { SavedDive, SavedWord }

pub type Rival { pub readonly dive: Dive, pub readonly hints: Size }
  claim courses_eaten(@dive.strokes) == 8
  // A turn counts at most one hint.
  claim @hints <= @dive.strokes.size

pub fn Rival.score(self) -> Int { @dive.strokes.size + @hints }

// A rival is kept as its words and played again, as a dive is.
pub data SavedRival { words: List<SavedWord>, hints: Int }
pub SavedRival is Json

pub fn Rival.saved(self) -> SavedRival {
  SavedRival { words: logbook.words_of(@dive), hints: @hints }
}

// Unlike a dive, a rival comes back whole or not at all.
pub fn SavedRival.replay(self, canyon: CanyonNumber, vocabulary: [Text]) -> Rival? {
  claim if result is some(rival) {
    rival.dive.canyon.number == canyon
      and rival.hints == @hints
      and logbook.has_words(rival.dive, @words)
  }

  if not (0 <= @hints <= @words.size) { return none }
  dive = SavedDive { canyon, words: @words }.replay(vocabulary)
  if dive.strokes.size < @words.size or not dive.is_finished() { return none }
  Rival { dive, hints: @hints }
}
