// The controls under the canvas: the word's field, between the two halves of the keyboard.
import icons { Icon }
import ./game
import ./keys { KeyboardHalf, LayoutPicker }
import ./word_form { WordForm }

pub view Helm() {
  <div class="helm">
    <KeyboardHalf side={:left}/>
    <div class="middle">
      <WordForm/>
      <div class="tools">
        <LayoutPicker/>
        <button
          class="ghost icon"
          aria-label="Delete a letter"
          on.click={word_form.retype(game.draft.first_bytes(max(game.draft.size - 1, 0)))}
        >
          <Icon name={icons.delete}/>
        </button>
      </div>
    </div>
    <KeyboardHalf side={:right}/>
  </div>
}
