// The controls under the canvas: the word's field, between the two halves of the keyboard.
import icons { Icon }
import ./advice
import ./current
import ./draft
import ./keys { KeyboardHalf, LayoutPicker }
import ./playheads
import ./screen
import ./settings
import ./word_form { WordForm }

live message = if playheads.is_swimming and draft.text.is_empty() {
  "Swimming…"
} else {
  advice.about(current.dive, settings.layout, draft.text)
}

pub view Helm() {
  <div class="helm">
    <KeyboardHalf side={:left}/>
    <div class="middle">
      <WordForm/>
      <p role="status" class.on-target={draft.is_on_target} class.refused={draft.was_refused}>
        {@message}
      </p>
      <div class="tools">
        <LayoutPicker/>
        <button
          class="ghost"
          aria-label="Hint"
          aria-keyshortcuts="?"
          on.click={word_form.offer_hint()}
        >
          <Icon name={icons.lightbulb}/>"Hint"<kbd class="wide-only">"?"</kbd>
        </button>
        <button
          class="ghost take-back"
          aria-label="Take back"
          aria-keyshortcuts="Control+Z Meta+Z"
          disabled={not current.dive.can_take_back()}
          on.click={word_form.take_back()}
        >
          <Icon name={icons.undo_2}/><span>"Take back"</span>
        </button>
        <button
          class="ghost"
          disabled={current.dive.strokes.is_empty()}
          on.click={screen.open_ribbon()}
        >
          <Icon name={icons.spline}/>"Ribbon"
        </button>
        <button
          class="ghost icon"
          aria-label="Delete a letter"
          on.click={word_form.delete_letter()}
        >
          <Icon name={icons.delete}/>
        </button>
      </div>
    </div>
    <KeyboardHalf side={:right}/>
  </div>
}
