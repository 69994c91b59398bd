// The field that words are typed in.
import ./game

pub view WordForm() {
  <form on.submit={game.play_draft()}>
    <div class="field" class.refused={game.was_refused}>
      <input
        id="word"
        aria-label="Your word"
        aria-invalid={game.was_refused}
        placeholder="type a word"
        autofocus
        autocomplete="off"
        spellcheck="false"
        value={game.draft}
        on.input={game.set_draft(value)}
        on.keydown.space.prevent={game.play_draft()}
        on.keydown.escape={game.set_draft("")}
      />

      // A field has only one color, so its own letters are clear and these lie over them.
      <div class="letters" aria-hidden="true">
        for at, letter in game.draft.bytes key at {
          <span class="fin-{game.layout.side_of(letter).name}">"{Char(letter)}"</span>
        }
      </div>
    </div>
    <button class="primary">"Swim"</button>
  </form>
}
