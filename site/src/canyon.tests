import time

expect time.parse("2027-01-01T00:00:00Z").map(canyon_of_the_day) == 1
expect time.parse("2027-01-08T23:59:59Z").map(canyon_of_the_day) == 8
expect time.parse("2026-12-31T12:00:00Z").map(canyon_of_the_day) == canyon_count

expect Point { x: 1, y: 2 }.distance(Point { x: -2, y: 6 }) == 5.0
expect [0, 75, 150, 300].map(down => ease(100, 420, down)) == [100, 150, 260, 420]

expect Canyon(7) == Canyon(7)
expect Canyon(7).gaps != Canyon(8).gaps

expect Canyon(7).confine(Point { x: 900, y: -50 }) == Point { x: 400, y: 0 }

test "every canyon is wide and has no steps in its walls" (number: CanyonNumber) {
  canyon = Canyon(number)
  expect canyon.is_open(Point { x: 0, y: 0 })
  for depth in -10..floor_depth + 10 by 5 {
    (gap, next) = (canyon.gap_at(depth), canyon.gap_at(depth + 5))
    expect gap.right - gap.left > 500
    expect (gap.left - next.left).abs() <= 10 and (gap.right - next.right).abs() <= 10
  }
}
