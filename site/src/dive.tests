import ./helpers { dive_after, whole_dive }
import ./vocabulary

test "each word starts where the last one ended" {
  expect dive_after("").pose() == swim.start
  pose = dive_after("island to").pose()
  expect (pose.at.x, pose.at.y, pose.heading) == (16, 380, 0)
}

test "a word with no letters, if a vocabulary had one, would leave the octopus where it is" {
  var dive = dive_after("island")
  dive.play("", :qwerty, [""])
  expect dive.pose() == dive_after("island").pose()
}

test "a word can't be reused, even on another layout" {
  var dive = dive_after("water moon")
  expect dive.play("water", :qwerty, vocabulary.words) fails Refusal.used
  expect dive.play("water", :dvorak, vocabulary.words) fails Refusal.used
  dive.play("waters", :qwerty, vocabulary.words)
  expect dive.strokes.map(stroke => stroke.word) == ["water", "moon", "waters"]
}

test "only words of the vocabulary are accepted" {
  var dive = Dive(7)
  expect dive.play(
    each("", "fjfj", "wate", "water moon"),
    :qwerty,
    vocabulary.words,
  ) fails Refusal.unknown
}

test "missed food drifts to where it was said to be going" {
  expect dive_after("water").food() == Dive(7).food(further_misses: 1)
  expect dive_after("water").food() != Dive(7).food()
}

test "a flap in the middle of a word catches the food, and the next course appears" {
  dive = dive_after("clockwise")
  stroke = dive.strokes[0]
  distances = stroke.flaps.map(flap => flap.pose.at.distance(stroke.food.at))
  expect stroke.bite == 6 and distances[5] > 76.0 and distances[6] <= 76.0
  expect stroke.flaps.size == 9
  expect dive.catches() == 1
  expect dive.food() == Food { prey: :sea_butterfly, at: Prey.sea_butterfly.position(Canyon(7), 0) }
}

test "words are taken back one at a time, through each drift and catch, as far as the start" {
  words = whole_dive.words().list()
  var dive = dive_after(words[..12].join(" "))
  for left in reverse 0..12 {
    expect dive.take_back() == words[left]
    expect dive == dive_after(words[..left].join(" "))
  }

  expect dive.take_back() is none and dive == Dive(7)
}

test "the word that makes the eighth catch can't be taken back" {
  var dive = dive_after(whole_dive)
  expect dive.take_back() is none and dive == dive_after(whole_dive)
}
