// What's kept in the browser.
import json { Json }
import ./canyon { CanyonNumber }
import ./dive { Dive, courses_eaten }
import ./hint_tally { HintTally }
import ./keyboard { Layout }
import ./rival { Rival, SavedRival }

pub data Settings { layout: Layout = :qwerty, is_muted: Bool = false }
pub Settings is Json

// A dive is kept as its words and played again, so what's saved can't get around the rules.
pub data SavedDive {
  canyon: CanyonNumber,
  words: List<SavedWord> = [],
  hinted_turns: List<Int> = [],
  abandoned_hints: Size = 0,
  rival: SavedRival? = none,
}

pub SavedDive is Json

pub data SavedWord { word: Text, layout: Layout }
pub SavedWord is Json

// The dive has just these words, in order, each on its own layout.
pub spec fn has_words(dive: Dive, words: [SavedWord]) -> Bool {
  dive.strokes.size == words.size and every turn, stroke in dive.strokes {
    stroke.word == words[turn].word and stroke.layout == words[turn].layout
  }
}

pub fn words_of(dive: Dive) -> List<SavedWord> {
  claim has_words(dive, result)

  dive.strokes.map(stroke => SavedWord { word: stroke.word, layout: stroke.layout })
}

pub fn SavedDive.from(dive: Dive, hints: HintTally, rival: SavedRival?) -> SavedDive {
  // Saving a dive neither drops a hint nor adds one.
  claim result.hints().seen() == hints.seen()

  SavedDive {
    canyon: dive.canyon.number,
    words: words_of(dive),
    hinted_turns: hints.turns.keys(),
    abandoned_hints: hints.abandoned,
    rival,
  }
}

pub fn SavedDive.hints(self) -> HintTally {
  HintTally { turns: Set.of(@hinted_turns), abandoned: @abandoned_hints }
}

// This stops at a word that's refused, since those after it would start from the wrong place.
pub fn SavedDive.replay(self, vocabulary: [Text]) -> Dive {
  claim result.canyon.number == @canyon
  claim every turn, stroke in result.strokes {
    @words.get(turn) is some(saved) and stroke.word == saved.word and stroke.layout == saved.layout
  }

  claim if @words.get(result.strokes.size) is some(left_out) {
    result.refusal(left_out.word, vocabulary) is not none
  }

  var dive = Dive(@canyon)
  for saved in @words {
    dive.play(saved.word, saved.layout, vocabulary) catch _ { break }
  }

  dive
}

// Whether these are the words of a rival that this dive is still racing, and so mustn't be shown.
pub fn SavedDive.hides(self, words: [SavedWord], vocabulary: [Text]) -> Bool {
  @rival is some(raced) and raced.words == words and not @replay(vocabulary).is_finished()
}

// A tab's dives, by their canyons' numbers.
pub data SavedDives { by_canyon: Map<Int, SavedDive> = Map() }
pub SavedDives is Json

// The dive that an address with no number opens.
pub fn SavedDives.opening(
  self,
  today: CanyonNumber,
  latest: SavedDive?,
  vocabulary: [Text],
) -> SavedDive {
  // A dive in the day's canyon comes first, and is never passed over for a fresh one.
  claim if @by_canyon.get(today) is some(own) { result == own }
  claim if not @by_canyon.has(today) and latest is none { result == SavedDive { canyon: today } }
  claim if not @by_canyon.has(today)
      and latest is some(last)
      and last.replay(vocabulary) returns played {
    goes_on =
      last.canyon == today or (played.strokes.size > 0 and courses_eaten(played.strokes) < 8)
    result == if goes_on { last } else { SavedDive { canyon: today } }
  }

  // Nobody is kept from the day's canyon by a dive that's over, or that never began.
  claim if result.canyon != today
      and not @by_canyon.has(today)
      and result.replay(vocabulary) returns opened {
    opened.strokes.size > 0 and not opened.is_finished()
  }

  if @by_canyon.get(today) is some(own) { return own }
  if latest is some(last) {
    if last.canyon == today { return last }
    dive = last.replay(vocabulary)
    if not dive.strokes.is_empty() and not dive.is_finished() { return last }
  }

  SavedDive { canyon: today }
}

// The fewest words that each canyon has been finished in, without a hint, and the dives that did
// it. A record from before dives were kept has none.
pub data Records { fewest_words: Map<Int, Int> = Map(), dives: Map<Int, List<SavedWord>> = Map() }
pub Records is Json

// The logbook's rows.
pub fn Records.listed(self, today: CanyonNumber) -> List<CanyonNumber> {
  claim result.first() == today
  claim every number: CanyonNumber {
    result.has(number) == (number == today or @fewest_words.has(number))
  }

  claim every at in 1..result.size {
    result[at] != today and (at == 1 or result[at - 1] <= result[at])
  }

  others = @fewest_words.keys().filter_map(number => CanyonNumber.of(number))
  [today] + others.filter(number => number != today).sorted()
}

// What's saved may have been changed by hand, or have a word that has since left the vocabulary.
pub fn Records.kept_dive(self, number: CanyonNumber, vocabulary: [Text]) -> Rival? {
  claim if result is some(kept) {
    kept.dive.canyon.number == number
      and kept.hints == 0
      and @fewest_words.get(number) == kept.dive.strokes.size
      and @dives.get(number) is some(words)
      and has_words(kept.dive, words)
  }

  words = try @dives.get(number)
  if @fewest_words.get(number) != words.size { return none }
  SavedRival { words, hints: 0 }.replay(number, vocabulary)
}

pub fn Records.enter(edit self, dive: Dive, hints: Size, vocabulary: [Text]) {
  // Only a dive that ate all eight morsels with no hint counts. It sets its canyon's record, unless
  // that's already as good.
  spec counts = hints == 0 and dive.strokes.count(stroke => stroke.bite is not none) >= 8
  spec stands =
    (old @fewest_words).get(dive.canyon.number) is some(best) and best <= dive.strokes.size
  claim if counts and not stands {
    @fewest_words.get(dive.canyon.number) == dive.strokes.size
  } else {
    @fewest_words == old @fewest_words
  }

  // It's kept if it sets the record, or equals one that has no dive.
  spec ties = (old @fewest_words).get(dive.canyon.number) == dive.strokes.size
  claim if (old self).kept_dive(dive.canyon.number, vocabulary) returns earlier {
    if counts and (not stands or (ties and earlier is none)) {
      @dives.get(dive.canyon.number) is some(words) and has_words(dive, words)
    } else {
      self == old self
    }
  }

  // No other canyon's record or dive is set or changed.
  claim every number: Int {
    if number != dive.canyon.number {
      @fewest_words.get(number) == (old @fewest_words).get(number)
        and @dives.get(number) == (old @dives).get(number)
    }
  }

  // No kept dive is ever lost, and a new one has exactly its record's number of words.
  claim every number, _ in old @dives { @dives.has(number) }
  claim every number, words in @dives {
    words == (old @dives).get(number) or @fewest_words.get(number) == words.size
  }

  // No record is ever lost or made worse.
  claim every number, words in old @fewest_words {
    @fewest_words.get(number) is some(now) and now <= words
  }

  if hints > 0 or not dive.is_finished() { return }
  (number, words) = (dive.canyon.number, dive.strokes.size)
  if @fewest_words.get(number) is some(best) and best < words { return }
  if @fewest_words.get(number) == words and @kept_dive(number, vocabulary) is not none { return }
  @fewest_words[number] = words
  @dives[number] = words_of(dive)
}
