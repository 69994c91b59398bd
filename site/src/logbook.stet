// The logbook: each canyon's record, and the dive that set it.
import json { Json }
import ./canyon { CanyonNumber }
import ./dive { Dive }
import ./rival { Rival }
import ./saved_dive { SavedRival, SavedWord, has_words, words_of }

// The fewest words that each canyon has been finished in, without a hint, and the dives that did
// it. A record from before dives were kept has none.
pub data Records { fewest_words: Map<Int, Int> = Map(), dives: Map<Int, List<SavedWord>> = Map() }
pub Records is Json

// The logbook's rows.
pub fn Records.listed(self, today: CanyonNumber) -> List<CanyonNumber> {
  claim result.first() == today
  claim every number: CanyonNumber {
    result.has(number) == (number == today or @fewest_words.has(number))
  }

  claim every at in 1..result.size {
    result[at] != today and (at == 1 or result[at - 1] <= result[at])
  }

  others = @fewest_words.keys().filter_map(number => CanyonNumber.of(number))
  [today] + others.filter(number => number != today).sorted()
}

// What's saved may have been changed by hand, or have a word that has since left the vocabulary.
pub fn Records.kept_dive(self, number: CanyonNumber, vocabulary: [Text]) -> Rival? {
  claim if result is some(kept) {
    kept.dive.canyon.number == number
      and kept.hints == 0
      and @fewest_words.get(number) == kept.dive.strokes.size
      and @dives.get(number) is some(words)
      and has_words(kept.dive, words)
  }

  words = try @dives.get(number)
  if @fewest_words.get(number) != words.size { return none }
  Rival.from_saved(SavedRival { words, hints: 0 }, number, vocabulary)
}

pub fn Records.enter(edit self, dive: Dive, hints: Size, vocabulary: [Text]) {
  // Only a dive that ate all eight morsels with no hint counts. It sets its canyon's record, unless
  // that's already as good.
  spec counts = hints == 0 and dive.strokes.count(stroke => stroke.bite is not none) >= 8
  spec stands =
    (old @fewest_words).get(dive.canyon.number) is some(best) and best <= dive.strokes.size
  claim if counts and not stands {
    @fewest_words.get(dive.canyon.number) == dive.strokes.size
  } else {
    @fewest_words == old @fewest_words
  }

  // It's kept if it sets the record, or equals one that has no dive.
  spec ties = (old @fewest_words).get(dive.canyon.number) == dive.strokes.size
  claim if (old self).kept_dive(dive.canyon.number, vocabulary) returns earlier {
    if counts and (not stands or (ties and earlier is none)) {
      @dives.get(dive.canyon.number) is some(words) and has_words(dive, words)
    } else {
      self == old self
    }
  }

  // No other canyon's record or dive is set or changed.
  claim every number: Int {
    if number != dive.canyon.number {
      @fewest_words.get(number) == (old @fewest_words).get(number)
        and @dives.get(number) == (old @dives).get(number)
    }
  }

  // No kept dive is ever lost, and a new one has exactly its record's number of words.
  claim every number, _ in old @dives { @dives.has(number) }
  claim every number, words in @dives {
    words == (old @dives).get(number) or @fewest_words.get(number) == words.size
  }

  // No record is ever lost or made worse.
  claim every number, words in old @fewest_words {
    @fewest_words.get(number) is some(now) and now <= words
  }

  if hints > 0 or not dive.is_finished() { return }
  (number, words) = (dive.canyon.number, dive.strokes.size)
  if @fewest_words.get(number) is some(best) and best < words { return }
  if @fewest_words.get(number) == words and @kept_dive(number, vocabulary) is not none { return }
  @fewest_words[number] = words
  @dives[number] = words_of(dive)
}
