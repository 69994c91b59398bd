import ./helpers { dive_after, whole_dive }
import ./hint
import ./model { Bounce, Model, Octopus }
import ./vocabulary

test "each word starts where the last one ended" {
  expect dive_after("").pose() == swim.start
  pose = dive_after("island to").pose()
  expect (pose.at.x, pose.at.y, pose.heading) == (16, 380, 0)
}

test "a word with no letters, if a vocabulary had one, would leave the octopus where it is" {
  var dive = dive_after("island")
  dive.play("", :qwerty, [""])
  expect dive.pose() == dive_after("island").pose()
}

test "a word can't be reused, even on another layout" {
  var dive = dive_after("water moon")
  expect dive.play("water", :qwerty, vocabulary.words) fails Refusal.used
  expect dive.play("water", :dvorak, vocabulary.words) fails Refusal.used
  dive.play("waters", :qwerty, vocabulary.words)
  expect dive.strokes.map(stroke => stroke.word) == ["water", "moon", "waters"]
}

test "only words of the vocabulary are accepted" {
  var dive = Dive(7)
  expect dive.play(
    each("", "fjfj", "wate", "water moon"),
    :qwerty,
    vocabulary.words,
  ) fails Refusal.unknown
}

test "missed food drifts to where it was said to be going" {
  expect dive_after("water").food() == Dive(7).food(further_misses: 1)
  expect dive_after("water").food() != Dive(7).food()
}

test "a flap in the middle of a word catches the food, and the next course appears" {
  dive = dive_after("clockwise")
  stroke = dive.strokes[0]
  distances = stroke.flaps.map(flap => flap.pose.at.distance(stroke.food.at))
  expect stroke.bite == 6 and distances[5] > 76.0 and distances[6] <= 76.0
  expect stroke.flaps.size == 9
  expect dive.catches() == 1
  expect dive.food() == Food { prey: :sea_butterfly, at: Prey.sea_butterfly.position(Canyon(7), 0) }
}

test "words are taken back one at a time, through each drift and catch, as far as the start" {
  words = whole_dive.words().list()
  var dive = dive_after(words[..12].join(" "))
  for left in reverse 0..12 {
    expect dive.take_back() == words[left]
    expect dive == dive_after(words[..left].join(" "))
  }

  expect dive.take_back() is none and dive == Dive(7)
}

test "the word that makes the eighth catch can't be taken back" {
  var dive = dive_after(whole_dive)
  expect dive.take_back() is none and dive == dive_after(whole_dive)
}

// Compares the hints, plays the word or else the hint, and then compares every flap and the food.
fn play_both(edit dive: Dive, edit plain: Model, chosen: Str?, layout: Layout, words: [Text]) {
  hinted = hint.best_word(dive, layout, words)
  expect hinted == plain.hint(layout, words)

  word = chosen else hinted else return
  if plain.play(word, layout) {
    dive.play(word, layout, [word])
  } else {
    expect dive.play(word, layout, [word]) fails
  }

  expect_alike(dive, plain)
}

fn expect_alike(dive: Dive, plain: Model) {
  flaps = dive.strokes.flat_map(stroke => stroke.flaps)
  expect flaps.map(flap => flap.side == :left) == plain.moves.map(move => move.is_left)
  expect flaps.map(flap => Octopus {
    x: flap.pose.at.x,
    y: flap.pose.at.y,
    degrees: flap.pose.heading,
  }) == plain.moves.map(move => move.end)

  expect dive.catches() == plain.eaten and dive.food()?.at == plain.food()
}

// With only 40 words, the same one is often picked twice, and the nearest is often used up.
test "any mix of words, hints and layouts agrees with a plain model" (
  number: CanyonNumber,
  first_word: u8,
  turns: List<(u8?, Layout)>,
) {
  words = List.filled_by(40, at => vocabulary.words[Int(first_word) + at * 400])
  var dive = Dive(number), plain = Model(number)
  for (pick, layout) in turns {
    chosen = pick.map(at => words[Int(at) % words.size])
    play_both(edit dive, edit plain, chosen, layout, words)
  }
}

// Each turn takes back up to two words, and then plays one.
test "words that are taken back leave the dive of a model that never swam them" (
  number: CanyonNumber,
  first_word: u8,
  turns: List<(Bool, Bool, u8?, Layout)>,
) {
  words = List.filled_by(40, at => vocabulary.words[Int(first_word) + at * 400])
  var dive = Dive(number), plain = Model(number)
  for (takes_back, takes_another, pick, layout) in turns {
    for _ in 0..Int(takes_back) + Int(takes_back and takes_another) {
      expect dive.take_back() == plain.take_back()
      expect_alike(dive, plain)
    }

    chosen = pick.map(at => words[Int(at) % words.size])
    play_both(edit dive, edit plain, chosen, layout, words)
  }
}

test "the whole vocabulary's hint agrees with the model, after every kind of bounce and catch" {
  set_time_limit(120s)
  number: CanyonNumber = each(7, 99_999)
  var dive = Dive(number), plain = Model(number)
  for word in ["sweaters", "fj".repeat(40), "jf".repeat(40), "moon", "dk".repeat(40)] {
    play_both(edit dive, edit plain, word, :qwerty, vocabulary.words)
  }

  for turn in 0..30 {
    play_both(edit dive, edit plain, none, Layout.all[turn % Layout.all.size], vocabulary.words)
  }

  expect Bounce.all.filter(off => plain.has_bounced(off)) == Bounce.all and plain.eaten == 8
}
