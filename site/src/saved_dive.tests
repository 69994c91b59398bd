import ./helpers { dive_after }
import ./vocabulary

test "a saved dive comes back the same" (turns: List<(u16, Layout)>, number: CanyonNumber) {
  var dive = Dive(number)
  for (pick, layout) in turns {
    word = vocabulary.words[Int(pick) % vocabulary.words.size]
    if dive.refusal(word, vocabulary.words) is none { dive.play(word, layout, vocabulary.words) }
  }

  text = json.encode(SavedDive.from(dive, HintTally {}, none))
  expect json.decode<SavedDive>(text).replay(vocabulary.words) == dive
}

test "a save from before words could be taken back keeps its hints" {
  saved = json.decode<SavedDive>(`{"canyon": 7, "words": [], "hinted_turns": [0]}`)
  expect saved.tally().hints() == 1
}

test "a save that reuses a word is cut short there" {
  words = ["moon", "moon", "water"].map(word => SavedWord { word, layout: :qwerty })
  expect SavedDive { canyon: 7, words }.replay(vocabulary.words) == dive_after("moon")
}
