// The field that words are typed in.
import ./game
import ./letters { Letters }
import ./sound

// Changes the word from outside the field, which gets the focus so that Enter then plays it.
pub fn retype(text: Str) {
  game.set_draft(text)
  Window.focus("word")
}

pub fn offer_hint() {
  game.take_hint()
  Window.focus("word")
}

// A letter belongs in the word, and a question mark asks for a hint, whichever control has the
// focus.
pub fn take_stray_key(event: KeyEvent) {
  if event.ctrl or event.meta or event.alt { return }
  if event.key.bytes is ['a'..='z' | 'A'..='Z'] {
    event.prevent_default()
    retype("{game.draft}{event.key}")
  } else if event.key == "?" {
    event.prevent_default()
    offer_hint()
  }
}

fn play() {
  sound.wake()
  game.play_draft()
  Window.focus("word")
}

pub view WordForm() {
  <form on.submit={play()}>
    <div class="field" class.refused={game.was_refused}>
      <input
        id="word"
        aria-label="Your word"
        aria-invalid={game.was_refused}
        placeholder="type a word"
        autofocus
        inputmode="none"
        autocomplete="off"
        spellcheck="false"
        value={game.draft}
        on.input={game.set_draft(value)}
        on.keydown={if event.key != "?" { event.stop_propagation() }}
        on.keydown.space.prevent={play()}
        on.keydown.escape={game.set_draft("")}
      />

      // A field has only one color, so its own letters are clear and these lie over them.
      <div class="letters" aria-hidden="true">
        <Letters word={game.draft} layout={game.layout}/>
      </div>
    </div>
    <button class="primary">"Swim"</button>
  </form>
}
