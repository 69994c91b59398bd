// The words that the octopus knows. The lists in words/ hold base forms, and the build adds their
// regular endings. Irregular forms are spelled out in words/others.txt.

const nouns: Str = embed "words/nouns.txt"
const verbs: Str = embed "words/verbs.txt"
const irregular_verbs: Str = embed "words/irregular_verbs.txt"
const adjectives: Str = embed "words/adjectives.txt"
const others: Str = embed "words/others.txt"

// Every word once, in lowercase and in alphabetical order.
pub const words: List<Text> = all_forms()

fn all_forms() -> List<Text> {
  var forms = Set<Text>()
  add_forms(edit forms, nouns, ["s"])
  add_forms(edit forms, verbs, ["s", "ed", "ing"])
  add_forms(edit forms, irregular_verbs, ["s", "ing"])
  add_forms(edit forms, adjectives, ["er", "est"])
  add_forms(edit forms, others, [])
  forms.keys().sorted()
}

fn add_forms(edit forms: Set<Text>, bases: Str, endings: [Str]) {
  for base in bases.words() {
    forms.add(base)
    for ending in endings { forms.add("{stem(base, ending)}{ending}") }
  }
}

// How a word is spelled in front of an ending, such as "carri" in front of "ed".
fn stem(base: Str, ending: Str) -> Text {
  shortened = base.first_bytes(base.size - 1)
  has_vowel_y = base.ends_with("y") and not ends_with_any(shortened, "a e i o u")

  if ending == "s" {
    if has_vowel_y { return "{shortened}ie" }
    return if ends_with_any(base, "s x z ch sh") { "{base}e" } else { base }
  }

  if ending == "ing" {
    if base.strip_suffix("ie") is some(start) { return "{start}y" }
    if ends_with_any(base, "y ee ye") { return base }
  }

  if has_vowel_y { return "{shortened}i" }
  if base.ends_with("e") { return shortened }
  if is_short_syllable(base) { "{base}{base.last_bytes(1)}" } else { base }
}

// A word with one vowel and then one last consonant doubles it, as "flap" does in "flapping".
// So does its opposite, such as "unwrap".
fn is_short_syllable(base: Str) -> Bool {
  sounds = base.trim_prefix("un").replace("qu", "q")
  first_vowel = sounds.bytes.find_where(letter => "aeiou".has(letter))
  first_vowel == sounds.size - 2 and not ends_with_any(sounds, "a e i o u w x y")
}

fn ends_with_any(word: Str, endings: Str) -> Bool {
  endings.words().list().any(ending => word.ends_with(ending))
}

// The words that begin with these letters, in alphabetical order.
pub fn starting_with(prefix: Str) -> List<Text> {
  rest = words[words.partition_point(word => word < prefix)..]
  rest[..rest.partition_point(word => word.starts_with(prefix))]
}
