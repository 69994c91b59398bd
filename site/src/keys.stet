// The keyboard on the screen, which shows each letter's side and can be tapped.
import ./draft
import ./game
import ./keyboard { Layout, Side }
import ./playheads
import ./settings
import ./word_form

// The letters that could come next in a word that can still be played.
live next_letters = Set.of(draft.completions.filter_map(word => word.get(draft.text.size)))
live flapping = playheads.flaps.get(playheads.flaps_done)?.letter

pub view KeyboardHalf(side: Side) {
  title = if side == :left { "Left fin" } else { "Right fin" }

  <div class="half fin-{side.name}" role="group" aria-label={title}>
    <p aria-hidden="true">{title}</p>
    for row in settings.layout.half(side).words().list() {
      <div class="keys">
        for letter in row.bytes { <Key letter={letter}/> }
      </div>
    }
  </div>
}

// Tab skips these, since anyone who can press it has real keys.
view Key(letter: u8) {
  <button
    class="plain"
    class.dead-end={not @next_letters.has(letter)}
    class.flapping={@flapping == letter}
    tabindex="-1"
    on.click={word_form.retype("{draft.text}{Char(letter)}")}
  >
    "{Char(letter)}"
  </button>
}

pub view LayoutPicker() {
  <select
    aria-label="Keyboard layout"
    value={settings.layout}
    on.change={game.choose_layout(value)}
  >
    for layout in Layout.all { <option value={layout.name}>{layout.label}</option> }
  </select>
}
