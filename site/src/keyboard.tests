fn hands(layout: Layout, word: Str) -> Text {
  word.bytes.map(letter => if layout.side_of(letter) == :left { "L" } else { "R" }).join("")
}

expect hands(:qwerty, "water") == "LLLLL"
expect hands(:qwerty, "moon") == "RRRR"
expect hands(:qwerty, "island") == "RLRLRL"

expect hands(:qwerty, "lazy") == "RLLR"
expect hands(:qwertz, "lazy") == "RLRL"
expect hands(:azerty, "maze") == "RLLL"
expect hands(:dvorak, "water") == "RLRLR"
expect hands(:colemak, "pearl") == "LRLLR"

test "each layout has the whole alphabet once, in three rows to a side" {
  for layout in Layout.all {
    keys = "{layout.left_half}{layout.right_half}".replace(" ", "")
    expect keys.bytes.sorted().utf8_lossy() == "abcdefghijklmnopqrstuvwxyz"
    for side in Side.all { expect layout.half(side).words().list().size == 3 }
  }
}
