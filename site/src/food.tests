import ./canyon { CanyonNumber }

const krill = Food { prey: :krill, at: Point { x: 100, y: 300 } }

expect krill.is_in_reach(Point { x: 176, y: 300 })
expect not krill.is_in_reach(Point { x: 176, y: 301 })

test "food drifts after every miss, but never far" (number: CanyonNumber, prey: Prey, misses: u8) {
  canyon = Canyon(number)
  drift = prey.position(canyon, misses).distance(prey.position(canyon, Int(misses) + 1))
  expect 0.0 < drift < 70.0
}

test "each course is deeper than the one before" (number: CanyonNumber, misses: u8) {
  canyon = Canyon(number)
  for at in 1..Prey.all.size {
    expect Prey.all[at - 1].position(canyon, misses).y + 150 < Prey.all[at].position(canyon, 0).y
  }
}

test "food goes once around its eddy in 11 misses" (number: CanyonNumber, prey: Prey) {
  places = List.filled_by(12, misses => prey.position(Canyon(number), misses))
  expect Set.of(places[..11]).size == 11 and places[11] == places[0]
}

// These figures were recorded from the game. If they change, links, saved dives and records stop
// meaning what they did.
test "canyon 7 keeps its walls and its food" {
  canyon = Canyon(7)
  expect [300, 1350, 2700].map(depth => canyon.gap_at(depth)).map(gap => (gap.left, gap.right))
    == [(-187, 569), (-355, 351), (-403, 267)]

  first_places = Prey.all.map(prey => prey.position(canyon, 0))
  expect first_places.map(place => place.x) == [151, 382, 246, 74, 14, 107, 43, 14]
  expect first_places.map(place => place.y) == [300, 665, 937, 1270, 1596, 1810, 2129, 2507]
  expect Prey.krill.position(canyon, 3) == Point { x: 254, y: 365 }
}
