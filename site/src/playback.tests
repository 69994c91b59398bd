import ./helpers { dive_after }

test "the flaps are shown in the order of the letters, across words" {
  flaps = all_flaps(dive_after("fin up"))
  shown = [0.0, 1.5, 2.9, 3.0, 4.5].filter_map(swum => swimmer(flaps, swum).flap)
  expect shown.map(flap => "{Char(flap.letter)} {flap.side.name}")
    == ["f left", "i right", "n right", "u right", "p right"]
  expect swimmer(flaps, 5.0).flap is none
}

test "halfway through a flap, the octopus has made half the move and half the turn" {
  halfway = swimmer(all_flaps(dive_after("fin")), 0.5)
  expect halfway.position == Vector(-4.0, 23.5)
  expect halfway.angle.is_near(swim.radians(-5), 0.0001)
}

test "food stays put until the word that misses it is over" {
  dive = dive_after("water")
  expect meal(dive, 4) == Meal { catches: 0, food: Dive(7).food() }
  expect meal(dive, 5) == Meal { catches: 0, food: dive.food() }
}

test "food goes when its flap ends, and the next comes when the word does" {
  dive = dive_after("clockwise")
  expect meal(dive, 6) == Meal { catches: 0, food: Dive(7).food() }
  expect meal(dive, 7) == Meal { catches: 1, food: none }
  expect meal(dive, 9) == Meal { catches: 1, food: dive.food() }
}
