import ./dive { Refusal }
import ./vocabulary

// The krill is at (151, 300). WATER ends at (-116, 56), MOON at (91, 77) and ISLAND at (24, 285).
expect best_word(Dive(7), :qwerty, ["water", "island", "moon"]) == "island"
expect best_word(Dive(7), :qwerty, ["water", "moon"]) == "moon"
expect best_word(Dive(7), :dvorak, ["water", "moon"]) == "water"
expect best_word(Dive(7), :qwerty, ["loop", "moon"]) == "loop"
expect best_word(Dive(7), :qwerty, []) is none

test "the end of the path counts, and not what it passes on the way" {
  passing = Dive(7).preview("clockwisehahaha", :qwerty)
  expect passing.any(flap => flap.pose.at.distance(Point { x: 151, y: 300 }) < 76.0)
  expect best_word(Dive(7), :qwerty, ["clockwisehahaha", "island"]) == "island"
}

test "a used word is never offered" {
  words: List<Text> = ["to", "water"]
  var dive = Dive(7)
  expect best_word(dive, :qwerty, words) == "to"
  dive.play("to", :qwerty, words)
  expect best_word(dive, :qwerty, words) == "water"
  dive.play("water", :qwerty, words)
  expect best_word(dive, :qwerty, words) is none
}

test "hints alone finish a dive, after which nothing more is offered or accepted" {
  set_time_limit(120s)
  layout = Layout.all[each(0..Layout.all.size)]
  var dive = Dive(each(1, 7, 372, 99_999))
  while best_word(dive, layout, vocabulary.words) is some(word) {
    dive.play(word, layout, vocabulary.words)
    expect dive.strokes.size <= 16
  }

  expect dive.catches() == 8
  expect dive.play("moon", layout, vocabulary.words) fails Refusal.finished
}
