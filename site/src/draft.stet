// The letters that have been typed for the next word, and what they would do.
import ./advice
import ./current
import ./settings
import ./vocabulary

const most_letters = 16

pub var text = ""

// Whether these letters have been tried and refused.
pub var was_refused = false

pub live refusal = current.dive.refusal(@text, vocabulary.words)
pub live preview = current.dive.preview(@text, settings.layout)
pub live is_on_target = @refusal is none and current.dive.would_catch(@text, settings.layout)
pub live completions = advice.completions(current.dive, @text)

pub fn set(typed: Str) {
  letters = typed.lower_ascii().bytes.filter(letter => letter is 'a'..='z').utf8_lossy()
  @text = letters.first_bytes(most_letters)
  @was_refused = false
}

pub fn refuse() { @was_refused = true }
