import ./canyon { CanyonNumber }

const krill = Food { prey: :krill, at: Point { x: 100, y: 300 } }

expect krill.is_in_reach(Point { x: 176, y: 300 })
expect not krill.is_in_reach(Point { x: 176, y: 301 })

test "food drifts after every miss, but never far" (number: CanyonNumber, prey: Prey, misses: u8) {
  canyon = Canyon(number)
  drift = prey.position(canyon, misses).distance(prey.position(canyon, Int(misses) + 1))
  expect 0.0 < drift < 70.0
}

test "each course is deeper than the one before" (number: CanyonNumber, misses: u8) {
  canyon = Canyon(number)
  for at in 1..Prey.all.size {
    expect Prey.all[at - 1].position(canyon, misses).y + 150 < Prey.all[at].position(canyon, 0).y
  }
}
