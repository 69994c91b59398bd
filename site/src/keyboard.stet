// Keyboard layouts, and which hand types each letter.

pub type Side = left | right

// Each half is its three rows of letters, from the top. The page draws its keyboard from these
// columns, so what it shows is what steers.
pub table Layout | label: Str | left_half: Str      | right_half: Str {
  qwerty         | "QWERTY"   | "qwert asdfg zxcvb" | "yuiop hjkl nm"
  qwertz         | "QWERTZ"   | "qwert asdfg yxcvb" | "zuiop hjkl nm"
  azerty         | "AZERTY"   | "azert qsdfg wxcvb" | "yuiop hjklm n"
  dvorak         | "Dvorak"   | "py aoeui qjkx"     | "fgcrl dhtns bmwvz"
  colemak        | "Colemak"  | "qwfpg arstd zxcvb" | "jluy hneio km"
}

// The keys that are shown on one side, with a space between rows.
pub fn Layout.half(self, side: Side) -> Str {
  match side {
    :left => @left_half
    :right => @right_half
  }
}

pub fn Layout.side_of(self, letter: u8) -> Side {
  if @left_half.has(letter) { :left } else { :right }
}

// Every letter is shown on the side that it flaps, and not on the other.
claim every layout: Layout {
  every side: Side {
    every letter: u8 {
      if letter is 'a'..='z' {
        layout.half(side).has(letter) == (layout.side_of(letter) == side)
      }
    }
  }
}
