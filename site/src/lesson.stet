// How to play, which shows while the dive has no words.
import ./keyboard { Layout }
import ./letters { Letters }
import ./settings
import ./word_form

// A word for the left hand alone, one for the right, and one that alternates.
table examples(layout: Layout) -> (Str, Str, Str) {
  :qwerty or :qwertz or :azerty => ("water", "moon", "island")
  :dvorak                       => ("puppy", "hmm", "water")
  :colemak                      => ("craft", "moon", "dive")
}

pub view Lesson() {
  (left, right, both) = examples(settings.layout)

  <aside aria-label="How to play">
    <p class="in-full">
      "Every letter flaps a fin. Land one in the golden ring to eat, and catch all eight morsels in as few words as you can."
    </p>
    <p class="in-brief">
      "Type a word. Every letter flaps a fin. Land in the golden ring to eat, in as few words as you can."
    </p>
    <div class="examples">
      <Example word={left} effect="spins one way"/>
      <Example word={right} effect="spins the other"/>
      <Example word={both} effect="glides ahead"/>
    </div>
    <p class="wide-only">"Try one, or type your own. Each word works only once."</p>
  </aside>
}

view Example(word: Str, effect: Str) {
  <button class="plain" aria-label="{word} {effect}" on.click={word_form.retype(word)}>
    <span><Letters word={word} layout={settings.layout}/></span>
    <small>{effect}</small>
  </button>
}
