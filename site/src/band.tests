import ./helpers { dive_after }

expect pieces(Dive(7)).is_empty()

test "the ribbon spells the dive, with each letter near the end of its flap" {
  dive = dive_after("water moon island")
  ribbon = pieces(dive)
  expect ribbon.map(piece => piece.letter).utf8_lossy() == "watermoonisland"
  for at, flap in playback.all_flaps(dive) {
    expect ribbon[at].side == flap.side
    expect (ribbon[at].center() - Vector.at(flap.pose.at)).length() < 13.0
  }
}

test "the ribbon is unbroken, and comes to a point only between words" {
  ribbon = pieces(dive_after("fin island"))
  for at in 1..ribbon.size {
    joint = ribbon[at].rungs[0]
    expect (joint.middle - ribbon[at - 1].rungs[rungs_in_piece].middle).length() < 0.001
    expect joint.across.length().is_near(if at == 3 { 0.0 } else { 27.0 }, 0.001)
  }
}
