import ./helpers { best_dive, dive_after, whole_dive }
import ./vocabulary

test "only a finished dive with no hints sets a record" {
  var records = Records {}
  records.enter(dive_after("hockey"), 0, vocabulary.words)
  records.enter(dive_after(whole_dive), 1, vocabulary.words)
  expect records == Records {}

  for (before, after) in [(14, 13), (12, 12)] {
    records.fewest_words[7] = before
    records.enter(dive_after(whole_dive), 0, vocabulary.words)
    expect records.fewest_words.get(7) == after
  }
}

test "a canyon's first finished dive sets its record, and no other canyon's" {
  var records = Records {}
  records.fewest_words[8] = 20
  records.enter(dive_after(whole_dive), 0, vocabulary.words)
  expect records.fewest_words.map((number, words) => (number, words)) == [(8, 20), (7, 13)]
}

fn kept_in_7(records: Records) -> Dive? { records.kept_dive(7, vocabulary.words)?.dive }

// NEIGHBOR takes the same path on QWERTZ, so this ties with the dive on QWERTY.
fn best_on_qwertz() -> Dive {
  var dive = Dive(7)
  for word in best_dive.words() {
    dive.play(word, if word == "neighbor" { :qwertz } else { :qwerty }, vocabulary.words)
  }

  dive
}

test "a better dive takes the kept one's place, and a tie, a worse one or a hinted one doesn't" {
  (long, short, tie) = (dive_after(whole_dive), dive_after(best_dive), best_on_qwertz())
  var records = Records {}
  for (dive, hints, kept) in [
    (long, 0, long),
    (short, 1, long),
    (short, 0, short),
    (tie, 0, short),
    (long, 0, short),
  ] {
    records.enter(dive, hints, vocabulary.words)
    expect kept_in_7(records) == kept and records.fewest_words.get(7) == kept.strokes.size
  }
}

test "an old record keeps its number, and gets a dive from one that equals or beats it" {
  (best, is_kept) = each((7, false), (8, true), (9, true))
  var records = json.decode<Records>("\{\"fewest_words\": [[7, {best}]]}")
  records.enter(dive_after(whole_dive), 0, vocabulary.words)
  expect records.fewest_words.get(7) == best and kept_in_7(records) is none
  records.enter(dive_after(best_dive), 0, vocabulary.words)
  expect records.fewest_words.get(7) == min(best, 8)
  expect (kept_in_7(records) == dive_after(best_dive)) == is_kept
}

test "a saved dive that isn't its record's, or no longer plays, counts as none and can be replaced" {
  var records = Records {}
  records.fewest_words[7] = 8
  words = each(whole_dive, best_dive.replace("neighbor", "zzzz"), "to it of an up we do me")
  records.dives[7] = words.words().list().map(word => SavedWord { word, layout: :qwerty })
  expect kept_in_7(records) is none
  records.enter(dive_after(best_dive), 0, vocabulary.words)
  expect kept_in_7(records) == dive_after(best_dive)
}

test "the logbook lists the day's canyon once, and then the others in the order of their numbers" {
  records = Records { fewest_words: Map.of([100, 7, 60, 0, 20], number => (number, 9)) }
  expect records.listed(60) == [60, 7, 20, 100] and records.listed(8) == [8, 7, 20, 60, 100]
  expect Records {}.listed(60) == [60]
}
