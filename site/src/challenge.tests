import ./helpers { best_dive, challenge_code, dive_after, played_on, sealed, whole_dive }
import ./hint
import ./vocabulary

fn read_in_7(code: Str) -> Rival? { rival_in(code, 7, vocabulary.words) }

// This was made with Python's base64 and zlib. Links that people have shared rely on it.
test "a code has the form that README.md gives, and shows none of the words" {
  code = code_of(dive_after(whole_dive), 0)
  expect code
    == [
      "NyAwIGhvY2tleTpxd2VydHkgYW50aGVtOnF3ZXJ0eSBhYmxlOnF3ZXJ0eSBoZWFsdGg6cXdlcnR5IGF1YnVybjpxd2Vy",
      "dHkgYWdvOnF3ZXJ0eSBpbmRpZ286cXdlcnR5IGhpbGw6cXdlcnR5IGFiYmV5czpxd2VydHkgY2hhcGVsOnF3ZXJ0eSBh",
      "Y2U6cXdlcnR5IGluanVyeTpxd2VydHkgaGlkZXM6cXdlcnR5.12fb6058",
    ].join("")

  expect code == challenge_code(whole_dive)
  for word in whole_dive.words() { expect not code.lower_ascii().contains(word) }
}

// The dive begins with any words on any layouts, and hints from a few of the words then finish it.
test "any finished dive comes back from its code, with every flap and catch" (
  number: CanyonNumber,
  opening: List<(u8, Layout)>,
  last_layout: Layout,
  hints: Size,
) {
  set_time_limit(120s)
  words = List.filled_by(400, at => vocabulary.words[at * 40])
  var dive = Dive(number)
  for (pick, layout) in opening {
    if dive.refusal(words[pick], words) is none { dive.play(words[pick], layout, words) }
  }

  while hint.best_word(dive, last_layout, words) is some(word) {
    dive.play(word, last_layout, words)
  }

  found = rival_in(code_of(dive, hints), number, words)
  expect found.map(rival => (rival.dive, rival.hints))
    == if dive.is_finished() { some((dive, hints)) } else { none }
}

test "a dive that ends early or late, or has a word that would be refused, is refused whole" {
  expect read_in_7(challenge_code(whole_dive))?.dive == dive_after(whole_dive)
  words = each(
    "",
    whole_dive.replace(" hides", ""),
    "{whole_dive} moon",
    whole_dive.replace("anthem", "hockey"),
    whole_dive.replace("anthem", "zzzz"),
    whole_dive.replace("anthem", "ANTHEM"),
  )

  expect read_in_7(challenge_code(words)) is none
}

test "a rival may have more hints than words, but not a number that no dive could count" {
  accepted = [-1, 0, 8, 9, Int.max_value()].filter_map(
    hints => read_in_7(challenge_code(best_dive, hints: hints))?.hints
  )

  expect accepted == [0, 8, 9]
}

test "a code is refused if it's for another canyon, or names no layout that there is" {
  words = played_on("qwerty", best_dive)
  for line in ["", "7", "8 0 {words}", "7 0 {best_dive}", "7 0 {played_on("bepo", best_dive)}"] {
    expect read_in_7(sealed(line)) is none
  }

  expect rival_in(sealed("7 0 {words}"), 8, vocabulary.words) is none
}

// Changing the hints, or QWERTY to QWERTZ, can leave a dive that still finishes.
test "a code that's cut anywhere, or has any one character changed, is refused" {
  set_time_limit(120s)
  (code, words) = (challenge_code(best_dive), dive_after(best_dive).strokes.map(it => it.word))
  expect rival_in(code, 7, words) is not none
  for at in 0..code.size {
    expect rival_in(code.first_bytes(at), 7, words) is none
    for other in "AIMYZaez069-_.=".bytes.filter(other => other != code[at]) {
      changed = "{code.first_bytes(at)}{Char(other)}{code.last_bytes(code.size - at - 1)}"
      expect rival_in(changed, 7, words) is none
    }
  }
}

test "no stray text is taken for a challenge" (text: Text) {
  expect read_in_7(text) is none and read_in_7(sealed(text)) is none
}
