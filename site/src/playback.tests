import ./helpers { dive_after }

test "the flaps are shown in the order of the letters, across words" {
  flaps = all_flaps(dive_after("fin up"))
  shown = [(0, 0.0), (1, 0.5), (2, 0.9), (3, 0.0), (4, 0.5)].filter_map(
    ((flaps_done, phase)) => swimmer(flaps, Playhead { flaps_done, phase }).flap
  )
  expect shown.map(flap => "{Char(flap.letter)} {flap.side.name}")
    == ["f left", "i right", "n right", "u right", "p right"]
  expect swimmer(flaps, Playhead(5)).flap is none
}

test "halfway through a flap, the octopus has made half the move and half the turn" {
  halfway = swimmer(all_flaps(dive_after("fin")), Playhead { flaps_done: 0, phase: 0.5 })
  expect halfway.position == Vector(-4.0, 23.5)
  expect halfway.angle.is_near(swim.radians(-5), 0.0001)
}

test "food stays put until the word that misses it is over" {
  dive = dive_after("water")
  expect meal(dive, 4) == Meal { catches: 0, food: Dive(7).food() }
  expect meal(dive, 5) == Meal { catches: 0, food: dive.food() }
}

test "food goes when its flap ends, and the next comes when the word does" {
  dive = dive_after("clockwise")
  expect meal(dive, 6) == Meal { catches: 0, food: Dive(7).food() }
  expect meal(dive, 7) == Meal { catches: 1, food: none }
  expect meal(dive, 9) == Meal { catches: 1, food: dive.food() }
}

test "a flap takes 200 ms, and no time is left over for the next word" {
  var playhead = Playhead(0), seen = List<(Int, F64)>()
  for _ in 0..4 {
    playhead.advance(150.0, 2)
    seen.push((playhead.flaps_done, playhead.phase))
  }

  expect seen == [(0, 0.75), (1, 0.5), (2, 0.0), (2, 0.0)]
}

// Ten tenths add up to just under 1, and adding 1 to that rounds up to 2.
test "a long frame at the very end of a flap doesn't skip the next" {
  var playhead = Playhead(0)
  for _ in 0..10 { playhead.advance(20.0, 5) }
  expect playhead.flaps_done == 0
  playhead.advance(900.0, 5)
  expect playhead.flaps_done == 1
}
