import ./canyon { CanyonNumber }
import ./dive { Refusal }
import ./model { Bounce, Model, Octopus }
import ./vocabulary

// The krill is at (151, 300). WATER ends at (-116, 56), MOON at (91, 77) and ISLAND at (24, 285).
expect best_word(Dive(7), :qwerty, ["water", "island", "moon"]) == "island"
expect best_word(Dive(7), :qwerty, ["water", "moon"]) == "moon"
expect best_word(Dive(7), :dvorak, ["water", "moon"]) == "water"
expect best_word(Dive(7), :qwerty, ["loop", "moon"]) == "loop"
expect best_word(Dive(7), :qwerty, []) is none

test "the end of the path counts, and not what it passes on the way" {
  passing = Dive(7).preview("clockwisehahaha", :qwerty)
  expect passing.any(flap => flap.pose.at.distance(Point { x: 151, y: 300 }) < 76.0)
  expect best_word(Dive(7), :qwerty, ["clockwisehahaha", "island"]) == "island"
}

test "a used word is never offered" {
  words: List<Text> = ["to", "water"]
  var dive = Dive(7)
  expect best_word(dive, :qwerty, words) == "to"
  dive.play("to", :qwerty, words)
  expect best_word(dive, :qwerty, words) == "water"
  dive.play("water", :qwerty, words)
  expect best_word(dive, :qwerty, words) is none
}

test "hints alone finish a dive, after which nothing more is offered or accepted" {
  set_time_limit(120s)
  layout = Layout.all[each(0..Layout.all.size)]
  var dive = Dive(each(1, 7, 372, 99_999))
  while best_word(dive, layout, vocabulary.words) is some(word) {
    dive.play(word, layout, vocabulary.words)
    expect dive.strokes.size <= 16
  }

  expect dive.catches() == 8
  expect dive.play("moon", layout, vocabulary.words) fails Refusal.finished
}

// Compares the hints, plays the word or else the hint, and then compares every flap and the food.
fn play_both(edit dive: Dive, edit plain: Model, chosen: Str?, layout: Layout, words: [Text]) {
  hint = best_word(dive, layout, words)
  expect hint == plain.hint(layout, words)

  word = chosen else hint else return
  if plain.play(word, layout) {
    dive.play(word, layout, [word])
  } else {
    expect dive.play(word, layout, [word]) fails
  }

  expect_alike(dive, plain)
}

fn expect_alike(dive: Dive, plain: Model) {
  flaps = dive.strokes.flat_map(stroke => stroke.flaps)
  expect flaps.map(flap => flap.side == :left) == plain.moves.map(move => move.is_left)
  expect flaps.map(flap => Octopus {
    x: flap.pose.at.x,
    y: flap.pose.at.y,
    degrees: flap.pose.heading,
  }) == plain.moves.map(move => move.end)

  expect dive.catches() == plain.eaten and dive.food()?.at == plain.food()
}

// With only 40 words, the same one is often picked twice, and the nearest is often used up.
test "any mix of words, hints and layouts agrees with a plain model" (
  number: CanyonNumber,
  first_word: u8,
  turns: List<(u8?, Layout)>,
) {
  words = List.filled_by(40, at => vocabulary.words[Int(first_word) + at * 400])
  var dive = Dive(number), plain = Model(number)
  for (pick, layout) in turns {
    chosen = pick.map(at => words[Int(at) % words.size])
    play_both(edit dive, edit plain, chosen, layout, words)
  }
}

// Each turn takes back up to two words, and then plays one.
test "words that are taken back leave the dive of a model that never swam them" (
  number: CanyonNumber,
  first_word: u8,
  turns: List<(Bool, Bool, u8?, Layout)>,
) {
  words = List.filled_by(40, at => vocabulary.words[Int(first_word) + at * 400])
  var dive = Dive(number), plain = Model(number)
  for (takes_back, takes_another, pick, layout) in turns {
    for _ in 0..Int(takes_back) + Int(takes_back and takes_another) {
      expect dive.take_back() == plain.take_back()
      expect_alike(dive, plain)
    }

    chosen = pick.map(at => words[Int(at) % words.size])
    play_both(edit dive, edit plain, chosen, layout, words)
  }
}

test "the whole vocabulary's hint agrees with the model, after every kind of bounce and catch" {
  set_time_limit(120s)
  number: CanyonNumber = each(7, 99_999)
  var dive = Dive(number), plain = Model(number)
  for word in ["sweaters", "fj".repeat(40), "jf".repeat(40), "moon", "dk".repeat(40)] {
    play_both(edit dive, edit plain, word, :qwerty, vocabulary.words)
  }

  for turn in 0..30 {
    play_both(edit dive, edit plain, none, Layout.all[turn % Layout.all.size], vocabulary.words)
  }

  expect Bounce.all.filter(off => plain.has_bounced(off)) == Bounce.all and plain.eaten == 8
}
