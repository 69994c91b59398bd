// The screen that shows a dive as a ribbon, with its figures and its words.
import browser
import icons { Icon }
import extra/zoomable { Zoom, Zoomable }
import ./current
import ./dive { Dive }
import ./food { Prey }
import ./letters { Letters }
import ./logbook_dialog { LogbookButton }
import ./next_steps { KeptSteps, NextSteps }
import ./paint/poster
import ./playback
import ./poster_layout
import ./records
import ./rival { Outcome, Rival }

const most_sharpness = 2.5

pub view Summary() {
  heading = if current.dive.is_finished() { "A well-fed octopus" } else { "Your dive so far" }

  <Sheet heading={heading} dive={current.dive} hints={current.hints} outcome={current.outcome}>
    <NextSteps/>
  </Sheet>
}

pub view KeptSummary(kept: Rival) {
  <Sheet heading="Your best dive" dive={kept.dive} hints={kept.hints} outcome={none}>
    <KeptSteps kept={kept}/>
  </Sheet>
}

view Sheet(heading: Str, dive: Dive, hints: Size, outcome: Outcome?, children: view()) {
  number = dive.canyon.number

  <div class="summary">
    <div class="picture"><Poster dive={dive} hints={hints} outcome={outcome}/></div>
    <section>
      <header>
        // The focus goes here and not to a button, which a late Enter or Space would press.
        <h1 tabindex="-1" autofocus>{heading}</h1>
        <LogbookButton/>
      </header>
      if outcome is some(ended) { <Scores outcome={ended}/> }
      <Figures dive={dive} hints={hints}/>
      <p>
        match records.all.fewest_words.get(number) {
          some(words) => "Your best in canyon {number} is {words} words."
          none => "Finish canyon {number} with no hints to set a record."
        }
      </p>
      children()
      <WordList dive={dive} label="Your words"/>
      if outcome is some(ended) {
        <div class="rival-words">
          <h2>"The rival's words"</h2>
          <WordList dive={ended.rival_dive} label="The rival's words"/>
        </div>
      }
    </section>
  </div>
}

view Poster(dive: Dive, hints: Size, outcome: Outcome?) {
  var zoom = Zoom.new()
  var pixel_ratio = window.device_pixel_ratio

  // A canvas with far more pixels than the screen looks jagged, so it gets them only when zoomed.
  live sharpness = if @zoom.scale > 1.0 {
    most_sharpness
  } else {
    min(1.2 * @pixel_ratio, most_sharpness)
  }

  live caption = [
    "Canyon {dive.canyon.number}",
    "{dive.catches()} of {Prey.all.size} eaten",
    dive.strokes.size.with_noun("word", "words"),
    hints.with_noun("hint", "hints"),
  ].join(" · ")

  live description = outcome.map(ended => "{@caption} · {ended.sentence()}") else @caption

  fn paint(canvas: HTMLCanvasElement) {
    pen = canvas.get_context("2d") else return
    scale = F64(canvas.width) / poster_layout.size.x
    pen.scale(scale, scale)
    poster.paint(pen, dive, @caption, outcome)
  }

  <Zoomable
    label="The ribbon of your dive"
    zoom={edit @zoom}
    most={4.0}
    fills={true}
    wheel_zooms={true}
  >
    <canvas
      id="poster"
      key="{@sharpness} {@description}"
      width={poster_layout.size.x * @sharpness}
      height={poster_layout.size.y * @sharpness}
      role="img"
      aria-label={@description}
      on.mount={paint(element)}
    ></canvas>
  </Zoomable>
}

view Scores(outcome: Outcome) {
  <div class="outcome" class.won={outcome.verdict == :win}>
    <h2>
      <Icon name={if outcome.verdict == :win { icons.trophy } else { icons.ghost }}/>
      {outcome.sentence()}
    </h2>
    <p>"A score is words plus hints, and the lower wins. The pale ribbon is the rival's."</p>
  </div>
}

view Figures(dive: Dive, hints: Size) {
  flaps = playback.all_flaps(dive)
  left_flaps = flaps.count(flap => flap.side == :left)

  <dl>
    <div><dt>"Words"</dt><dd>"{dive.strokes.size}"</dd></div>
    <div><dt>"Hints"</dt><dd>"{hints}"</dd></div>
    <div class="fin-left"><dt>"Left flaps"</dt><dd>"{left_flaps}"</dd></div>
    <div class="fin-right"><dt>"Right flaps"</dt><dd>"{flaps.size - left_flaps}"</dd></div>
  </dl>
}

view WordList(dive: Dive, label: Str) {
  <ol aria-label={label}>
    for stroke in dive.strokes key stroke.word {
      <li>
        <span class="word"><Letters word={stroke.word} layout={stroke.layout}/></span>
        if stroke.bite is not none { <small>" caught the {stroke.food.prey.label}"</small> }
      </li>
    }
  </ol>
}
