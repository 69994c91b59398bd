import test_tabs
import ./helpers {
  advice_line, dive_after, enter, open_canyon, own_gauges, rival_gauge, swim_words,
}
import ./keyboard { Layout }
import ./model { Model }
import ./vocabulary

with test_tabs

test "the page says what a word would do, and why one is refused" {
  tab = open_canyon()
  tab.press("enter")
  expect advice_line(tab) == "The krill is 336 m away. Favor your right hand."
  tab.type("Your word", "island")
  expect advice_line(tab) == "ISLAND ends 128 m from the krill."
  tab.press("enter")
  expect advice_line(tab) == "Swimming…"
  enter(tab, "island")
  expect advice_line(tab) == "You've already used ISLAND in this dive."
}

test "a flap that slides along a wall is previewed and swum at its full length" {
  set_time_limit(120s)
  flaps = dive_after("difficulties").strokes[0].flaps
  expect flaps[10].letter == 'e' and flaps[9].pose.at.distance(flaps[10].pose.at).round() == 83.0

  tab = open_canyon()
  tab.type("Your word", "difficulties")
  expect advice_line(tab) == "DIFFICULTIES ends 231 m from the krill."
  swim_words(tab, "difficulties")
  expect own_gauges(tab) == ["492 m", "1", "0 of 8"]
}

// How far a first word ends from the krill, worked out afresh from README.md's account of swimming.
// It knows nothing of walls, which the best words don't touch.
fn plain_miss(word: Str, left_keys: Str) -> F64 {
  var x = 0.0, y = 0.0, degrees = 0.0, last_way = 0.0
  for letter in word.bytes {
    way = if left_keys.has(letter) { -1.0 } else { 1.0 }
    (turn, meters) = if way == last_way { (30.0, 32.0) } else { (10.0, 48.0) }
    degrees += way * turn
    x += (meters * degrees.to_radians().sin()).round()
    y += (meters * degrees.to_radians().cos()).round()
    last_way = way
  }

  (x - 151.0).hypot(y - 300.0)
}

test "the hint is the word that ends nearest the food, on the chosen layout" {
  tab = open_canyon()
  tab.click("Hint")
  expect tab.value("Your word")
    == vocabulary.words.min_by(word => plain_miss(word, "qwertasdfgzxcvb"))
  expect tab.is_focused("Your word")
  tab.type("Keyboard layout", "Dvorak")
  tab.press_in("Your word", "?")
  expect tab.value("Your word") == vocabulary.words.min_by(word => plain_miss(word, "pyaoeuiqjkx"))
}

// No swim is waited for, so each hint has to start from where the queued words will end.
test "the hint is still the nearest after turns, drifts, bounces, catches and a reload" {
  set_time_limit(180s)
  tab = open_canyon()
  var plain = Model(7)
  turns: List<(Text?, Layout)> = [
    ("sweaters", :qwerty),
    ("moon", :qwerty),
    ("authentic", :qwerty),
    (none, :dvorak),
    ("island", :azerty),
    (none, :colemak),
    (none, :qwertz),
  ]

  for (chosen, layout) in turns {
    tab.type("Keyboard layout", layout.label)
    if layout == :colemak { tab.reload() }
    tab.click("Hint")
    expect tab.value("Your word") == plain.hint(layout, vocabulary.words)

    word = chosen else tab.value("Your word")
    enter(tab, word)
    expect plain.play(word, layout)
  }

  expect plain.has_bounced(:mouth)
  expect plain.has_bounced(:left_wall) or plain.has_bounced(:right_wall)
  expect plain.eaten > 0
  tab.reload()
  expect own_gauges(tab) == ["{plain.octopus().y.with_commas()} m", "7", "{plain.eaten} of 8"]
  expect rival_gauge(tab) == []
}
