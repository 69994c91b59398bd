// A rival is someone's finished dive, which a player can race.
import ./canyon { CanyonNumber }
import ./dive { Dive, courses_eaten }
import ./saved_dive { SavedDive, SavedRival, has_words, words_of }

pub type Rival { pub readonly dive: Dive, pub readonly hints: Size }
  claim courses_eaten(@dive.strokes) == 8

pub fn Rival.score(self) -> Int { @dive.strokes.size + @hints }

pub table Verdict | label: Str {
  win             | "You win"
  draw            | "It's a draw"
  loss            | "You lose"
}

// How a race ended. The ribbon gets the rival's words only from this.
pub type Outcome {
  pub readonly verdict: Verdict,
  pub readonly own_score: Int,
  pub readonly rival_score: Int,
  pub readonly rival_dive: Dive,
}

pub fn Rival.outcome(self, own: Dive, own_hints: Size) -> Outcome? {
  claim (result is not none) == (courses_eaten(own.strokes) == 8)
  claim if result is some(outcome) {
    (mine, theirs) = (own.strokes.size + own_hints, @dive.strokes.size + @hints)
    outcome.own_score == mine
      and outcome.rival_score == theirs
      and outcome.rival_dive == @dive
      and (outcome.verdict == :win) == (mine < theirs)
      and (outcome.verdict == :loss) == (mine > theirs)
  }

  if not own.is_finished() { return none }
  own_score = own.strokes.size + own_hints
  verdict: Verdict = if own_score < @score() {
    :win
  } else if own_score == @score() {
    :draw
  } else {
    :loss
  }

  Outcome { verdict, own_score, rival_score: @score(), rival_dive: @dive }
}

pub fn Outcome.sentence(self) -> Text { "{@verdict.label}, {@own_score} to {@rival_score}" }

pub fn Rival.saved(self) -> SavedRival {
  claim result.hints == @hints and has_words(@dive, result.words)

  SavedRival { words: words_of(@dive), hints: @hints }
}

// Unlike a dive, a rival comes back whole or not at all.
pub fn Rival.from_saved(saved: SavedRival, canyon: CanyonNumber, vocabulary: [Text]) -> Rival? {
  claim if result is some(rival) {
    rival.dive.canyon.number == canyon
      and rival.hints == saved.hints
      and has_words(rival.dive, saved.words)
  }

  // A whole dive is never turned away for the number of hints that it took.
  claim if SavedDive { canyon, words: saved.words }.replay(vocabulary) returns played {
    is_whole = played.strokes.size == saved.words.size and courses_eaten(played.strokes) == 8
    (result is not none) == (is_whole and Size.of(saved.hints) is not none)
  }

  hints = try Size.of(saved.hints)
  dive = SavedDive { canyon, words: saved.words }.replay(vocabulary)
  if dive.strokes.size < saved.words.size or not dive.is_finished() { return none }
  Rival { dive, hints }
}

// A rival that comes back from a dive's words has exactly that dive's flaps and catches.
pub proof fn ghost_is_its_player(played: Dive, saved: SavedRival, vocabulary: [Text]) {
  require has_words(played, saved.words)

  claim if Rival.from_saved(saved, played.canyon.number, vocabulary) returns some(rival) {
    rival.dive.strokes == played.strokes
  }

  if Rival.from_saved(saved, played.canyon.number, vocabulary) returns some(rival) {
    dive.same_words_swim_alike(played, rival.dive)
  }
}
