import ./keyboard { Layout }

// A word, with each letter in the color of the fin that it flaps.
pub view Letters(word: Str, layout: Layout) {
  for at, letter in word.bytes key at {
    <span class="fin-{layout.side_of(letter).name}">"{Char(letter)}"</span>
  }
}
