import ./helpers { dive_after, whole_dive }
import ./vocabulary

test "a saved dive comes back the same" (turns: List<(u16, Layout)>, number: CanyonNumber) {
  var dive = Dive(number)
  for (pick, layout) in turns {
    word = vocabulary.words[Int(pick) % vocabulary.words.size]
    if dive.refusal(word, vocabulary.words) is none { dive.play(word, layout, vocabulary.words) }
  }

  text = json.encode(SavedDive.from(dive, [], none))
  expect json.decode<SavedDive>(text).replay(vocabulary.words) == dive
}

test "a save that reuses a word is cut short there" {
  words = ["moon", "moon", "water"].map(word => SavedWord { word, layout: :qwerty })
  expect SavedDive { canyon: 7, words }.replay(vocabulary.words) == dive_after("moon")
}

test "only a finished dive with no hints sets a record" {
  var records = Records {}
  records.enter(dive_after("hockey"), 0)
  records.enter(dive_after(whole_dive), 1)
  expect records.fewest_words.size == 0

  for (before, after) in [(14, 13), (12, 12)] {
    records.fewest_words[7] = before
    records.enter(dive_after(whole_dive), 0)
    expect records.fewest_words.get(7) == after
  }
}

test "a canyon's first finished dive sets its record, and no other canyon's" {
  var records = Records {}
  records.fewest_words[8] = 20
  records.enter(dive_after(whole_dive), 0)
  expect records.fewest_words.map((number, words) => (number, words)) == [(8, 20), (7, 13)]
}
