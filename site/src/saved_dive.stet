// The form that dives are saved in, and how they come back from it.
import json { Json }
import ./canyon { CanyonNumber }
import ./dive { Dive, courses_eaten }
import ./hint_tally { HintTally }
import ./keyboard { Layout }

// A dive is kept as its words and played again, so what's saved can't get around the rules.
pub data SavedDive {
  canyon: CanyonNumber,
  words: List<SavedWord> = [],
  hinted_turns: List<Int> = [],
  abandoned_hints: Size = 0,
  rival: SavedRival? = none,
}

pub SavedDive is Json

pub data SavedWord { word: Text, layout: Layout }
pub SavedWord is Json

// A rival is kept as its words and played again, as a dive is.
pub data SavedRival { words: List<SavedWord>, hints: Int }
pub SavedRival is Json

// The dive has just these words, in order, each on its own layout.
pub spec fn has_words(dive: Dive, words: [SavedWord]) -> Bool {
  dive.strokes.size == words.size and every turn, stroke in dive.strokes {
    stroke.word == words[turn].word and stroke.layout == words[turn].layout
  }
}

pub fn words_of(dive: Dive) -> List<SavedWord> {
  claim has_words(dive, result)

  dive.strokes.map(stroke => SavedWord { word: stroke.word, layout: stroke.layout })
}

pub fn SavedDive.from(dive: Dive, tally: HintTally, rival: SavedRival?) -> SavedDive {
  // Saving a dive neither drops a hint nor adds one.
  claim result.tally().hints() == tally.hints()

  SavedDive {
    canyon: dive.canyon.number,
    words: words_of(dive),
    hinted_turns: tally.turns.keys(),
    abandoned_hints: tally.abandoned,
    rival,
  }
}

pub fn SavedDive.tally(self) -> HintTally {
  HintTally { turns: Set.of(@hinted_turns), abandoned: @abandoned_hints }
}

// This stops at a word that's refused, since those after it would start from the wrong place.
pub fn SavedDive.replay(self, vocabulary: [Text]) -> Dive {
  claim result.canyon.number == @canyon
  claim every turn, stroke in result.strokes {
    @words.get(turn) is some(saved) and stroke.word == saved.word and stroke.layout == saved.layout
  }

  claim if @words.get(result.strokes.size) is some(left_out) {
    result.refusal(left_out.word, vocabulary) is not none
  }

  var dive = Dive(@canyon)
  for saved in @words {
    dive.play(saved.word, saved.layout, vocabulary) catch _ { break }
  }

  dive
}

// Whether these are the words of a rival that this dive is still racing, and so mustn't be shown.
pub fn SavedDive.hides(self, words: [SavedWord], vocabulary: [Text]) -> Bool {
  @rival is some(raced) and raced.words == words and not @replay(vocabulary).is_finished()
}

// A tab's dives, by their canyons' numbers, and which of them was saved last.
pub data SavedDives { by_canyon: Map<Int, SavedDive> = Map(), latest_canyon: CanyonNumber? = none }
pub SavedDives is Json

pub fn SavedDives.in_canyon(self, number: CanyonNumber) -> SavedDive {
  @by_canyon.get(number) else SavedDive { canyon: number }
}

pub fn SavedDives.latest(self) -> SavedDive? { @by_canyon.get(try @latest_canyon) }

// This takes the place of the dive in that canyon, and leaves the others alone.
pub fn SavedDives.keep(edit self, saved: SavedDive) {
  claim @latest() == saved and @by_canyon.get(saved.canyon) == saved
  claim every number: Int {
    if number != saved.canyon { @by_canyon.get(number) == (old @by_canyon).get(number) }
  }

  @by_canyon[saved.canyon] = saved
  @latest_canyon = saved.canyon
}

// An old save has no `latest_canyon`. It has that whole dive under another key instead, and in the
// oldest saves that's the only copy.
pub fn SavedDives.upgraded(self, old_latest: SavedDive?) -> SavedDives {
  claim if @latest_canyon is none and old_latest is some(last) {
    kept = @by_canyon.get(last.canyon) else last
    result.latest() == kept and result.by_canyon.get(last.canyon) == kept
  } else {
    result == self
  }

  // No other dive is lost, changed or made up.
  claim every number: Int {
    if number != old_latest?.canyon { result.by_canyon.get(number) == @by_canyon.get(number) }
  }

  var dives = copy self
  if @latest_canyon is none and old_latest is some(last) {
    dives.latest_canyon = last.canyon
    if not @by_canyon.has(last.canyon) { dives.by_canyon[last.canyon] = last }
  }

  dives
}

// The dive that an address with no number opens.
pub fn SavedDives.opening(self, today: CanyonNumber, vocabulary: [Text]) -> SavedDive {
  // A dive in the day's canyon comes first, and is never passed over for a fresh one.
  claim if @by_canyon.get(today) is some(own) { result == own }
  claim if not @by_canyon.has(today) and @latest() is none { result == SavedDive { canyon: today } }
  claim if not @by_canyon.has(today)
      and @latest() is some(last)
      and last.replay(vocabulary) returns played {
    goes_on = played.strokes.size > 0 and courses_eaten(played.strokes) < 8
    result == if goes_on { last } else { SavedDive { canyon: today } }
  }

  // Nobody is kept from the day's canyon by a dive that's over, or that never began.
  claim if result.canyon != today
      and not @by_canyon.has(today)
      and result.replay(vocabulary) returns opened {
    opened.strokes.size > 0 and not opened.is_finished()
  }

  if @by_canyon.get(today) is some(own) { return own }
  if @latest() is some(last) {
    dive = last.replay(vocabulary)
    if not dive.strokes.is_empty() and not dive.is_finished() { return last }
  }

  SavedDive { canyon: today }
}
