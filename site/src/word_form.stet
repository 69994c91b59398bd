// The field that words are typed in.
import ./current
import ./draft
import ./game
import ./letters { Letters }
import ./settings
import ./sound

// Changes the word from outside the field, which gets the focus so that Enter then plays it.
pub fn retype(text: Str) {
  draft.set(text)
  Window.focus("word")
}

pub fn offer_hint() {
  game.take_hint()
  Window.focus("word")
}

pub fn take_back() {
  game.take_back()
  Window.focus("word")
}

pub fn delete_letter() { retype(draft.text.first_bytes(max(draft.text.size - 1, 0))) }

// The game's keys work whichever control has the focus, except that Enter and Space are its own.
pub fn take_stray_key(event: KeyEvent) {
  if is_undo(event) {
    // Even with nothing to take back, the browser's own undo mustn't change the field.
    event.prevent_default()
    if current.dive.can_take_back() and not event.repeat { take_back() }
    return
  }

  if is_shortcut(event) { return }
  match event.key {
    "?" => offer_hint()
    "Escape" => retype("")
    "Backspace" => delete_letter()
    "Enter" | " " if event.target_is_self => play()
    typed if typed.bytes is ['a'..='z' | 'A'..='Z'] => retype("{draft.text}{typed}")
    else => return
  }

  event.prevent_default()
}

// The field edits at its own caret, so it leaves the page only the keys that don't edit.
fn take_field_key(event: KeyEvent) {
  if event.key is "?" | "Escape" or is_undo(event) { return }
  event.stop_propagation()
  if event.key == " " and not is_shortcut(event) {
    event.prevent_default()
    play()
  }
}

fn is_shortcut(event: KeyEvent) -> Bool { event.ctrl or event.meta or event.alt }

// With Shift it's redo, and Ctrl with Alt is how some keyboards type another letter.
fn is_undo(event: KeyEvent) -> Bool {
  event.key is "z" | "Z" and (event.ctrl or event.meta) and not event.shift and not event.alt
}

fn play() {
  sound.wake()
  game.play_draft()
  Window.focus("word")
}

pub view WordForm() {
  <form on.submit={play()}>
    <div class="field" class.refused={draft.was_refused}>
      <input
        id="word"
        aria-label="Your word"
        aria-invalid={draft.was_refused}
        placeholder="type a word"
        autofocus
        inputmode="none"
        autocomplete="off"
        spellcheck="false"
        value={draft.text}
        on.input={draft.set(value)}
        on.keydown={take_field_key(event)}
      />

      // A field has only one color, so its own letters are clear and these lie over them.
      <div class="letters" aria-hidden="true">
        <Letters word={draft.text} layout={settings.layout}/>
      </div>
    </div>
    <button class="primary">"Swim"</button>
  </form>
}
