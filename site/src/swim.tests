import ./canyon { CanyonNumber }

fn pose(x: Int, y: Int, heading: Int) -> Pose { Pose { at: Point { x, y }, heading } }

fn after(word: Str, from: Pose = start, layout: Layout = :qwerty) -> Pose {
  end_of(path(Canyon(7), layout, from, word), from)
}

// By hand, 48 m at 10° and then 32 m at 40°, 70°, 100° and 130° is 8 + 21 + 30 + 32 + 25 across,
// and 47 + 25 + 11 - 6 - 21 down.
test "WATER spins one way, and MOON the other" {
  expect after("water") == pose(-116, 56, 230)
  expect after("moon") == pose(91, 77, 100)
}

test "a word that alternates hands goes ahead" {
  expect after("island") == pose(24, 285, 0)
  expect after("signal") == pose(-24, 285, 0)
}

test "the layout decides the path" { expect after("water", layout: :dvorak) == pose(24, 237, 10) }

expect after("") == start

test "the octopus bounces off the walls, the floor and the canyon's mouth" {
  expect after("a", from: pose(390, 0, 100)) == pose(342, 0, 270)
  expect after("a", from: pose(-390, 0, 280)) == pose(-342, 0, 90)
  expect after("a", from: pose(0, 10, 190)) == pose(0, 58, 0)
  middle = Canyon(7).gap_at(floor_depth).middle()
  expect after("a", from: pose(middle, 2690, 10)) == pose(middle, 2642, 180)
}

test "no flap stalls or jumps, even against rock" (
  number: CanyonNumber,
  keys: List<Side>,
  depth: u16,
  heading: u16,
) {
  canyon = Canyon(number)
  word = keys.map(side => if side == :left { "f" } else { "j" }).join("")
  var last = canyon.confine(Point { x: each(-5000, 5000), y: Int(depth) % 2800 })
  for flap in path(canyon, :qwerty, Pose { at: last, heading }, word) {
    expect 0.0 < last.distance(flap.pose.at) < 100.0
    last = flap.pose.at
  }
}
