test "regular endings follow English spelling" {
  spelled = """
    fins foxes beaches jellies rays flapped flapping dived diving carried carrying played tying
    seeing dyeing agreed quitting squatted rowed boxing opened visited bigger happiest wider skied
    """
  for word in spelled.words() { expect words.has(word) }
}

test "misspelled and made-up forms are left out" {
  for word in "foxs jellys flaped diveing swimmed eated openned mouses gooder stomaches".words() {
    expect not words.has(word)
  }
}

test "words that the rules for endings get wrong are spelled out" {
  for (right, wrong) in [
    ("unplugged", "unpluged"),
    ("unwrapping", "unwraping"),
    ("unpinned", "unpined"),
    ("dopiest", "dopeyest"),
    ("epochs", "epoches"),
  ] {
    expect words.has(right) and not words.has(wrong)
  }

  expect words.has("programming")
}

test "a verb with a prefix is spelled as the verb alone is" {
  all_verbs = Set.of("{verbs} {irregular_verbs}".words().list().map(verb => Text(verb)))
  var missing = List<Text>()
  for verb in all_verbs {
    for prefix in "be de dis mis out over pre re un under up".words() {
      if not all_verbs.has("{prefix}{verb}") { continue }
      for ending in ["s", "ing"] {
        form = "{prefix}{stem(verb, ending)}{ending}"
        if not words.has(form) { missing.push(form) }
      }
    }
  }

  expect missing == []
}

test "the words are in order, with no repeats, and have only the letters a to z" {
  expect words.size > 10_000
  for at in 1..words.size { expect words[at - 1] < words[at] }
  for word in words {
    expect 2 <= word.size <= 16 and word.bytes.all(letter => letter is 'a'..='z')
  }
}

expect starting_with("moon").join(" ")
  == "moon moonbeam moonbeams moonlight moonlit moons moonshine"

expect starting_with("zoos") == ["zoos"]
expect starting_with("qx").is_empty()
expect starting_with("zzz").is_empty()
expect starting_with("").size == words.size

test "every letter begins some word" {
  for letter in "abcdefghijklmnopqrstuvwxyz".chars {
    expect not starting_with("{letter}").is_empty()
  }
}
