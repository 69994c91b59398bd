// The screen that shows a dive as a ribbon, with its figures and its words.
import browser
import icons { Icon }
import extra/zoomable { Zoom, Zoomable }
import ./dive { Dive }
import ./food { Prey }
import ./game
import ./letters { Letters }
import ./logbook_dialog { LogbookButton }
import ./next_steps { NextSteps }
import ./paint/poster
import ./poster_layout
import ./rival { Outcome }

const most_sharpness = 2.5

live caption = [
  "Canyon {game.dive.canyon.number}",
  "{game.dive.catches()} of {Prey.all.size} eaten",
  game.dive.strokes.size.with_noun("word", "words"),
  game.hints_taken.with_noun("hint", "hints"),
].join(" · ")

pub view Summary() {
  <div class="summary">
    <div class="picture"><Poster/></div>
    <section>
      <header>
        // The focus goes here and not to a button, which a late Enter or Space would press.
        <h1 tabindex="-1" autofocus>
          if game.dive.is_finished() { "A well-fed octopus" } else { "Your dive so far" }
        </h1>
        <LogbookButton/>
      </header>
      if game.outcome is some(outcome) { <Scores outcome={outcome}/> }
      <Figures/>
      <p>
        match game.record {
          some(words) => "Your best in canyon {game.dive.canyon.number} is {words} words."
          none => "Finish canyon {game.dive.canyon.number} with no hints to set a record."
        }
      </p>
      <NextSteps/>
      <WordList dive={game.dive} label="Your words"/>
      if game.outcome is some(outcome) {
        <div class="rival-words">
          <h2>"The rival's words"</h2>
          <WordList dive={outcome.rival_dive} label="The rival's words"/>
        </div>
      }
    </section>
  </div>
}

view Poster() {
  var zoom = Zoom.new()
  var pixel_ratio = window.device_pixel_ratio

  // A canvas with far more pixels than the screen looks jagged, so it gets them only when zoomed.
  live sharpness = if @zoom.scale > 1.0 {
    most_sharpness
  } else {
    min(1.2 * @pixel_ratio, most_sharpness)
  }

  live description = game.outcome.map(outcome => "{@caption} · {outcome.sentence()}") else @caption

  <Zoomable
    label="The ribbon of your dive"
    zoom={edit @zoom}
    most={4.0}
    fills={true}
    wheel_zooms={true}
  >
    <canvas
      id="poster"
      key="{@sharpness} {@description}"
      width={poster_layout.size.x * @sharpness}
      height={poster_layout.size.y * @sharpness}
      role="img"
      aria-label={@description}
      on.mount={paint(element)}
    ></canvas>
  </Zoomable>
}

fn paint(canvas: HTMLCanvasElement) {
  pen = canvas.get_context("2d") else return
  scale = F64(canvas.width) / poster_layout.size.x
  pen.scale(scale, scale)
  poster.paint(pen, game.dive, @caption, game.outcome)
}

view Scores(outcome: Outcome) {
  <div class="outcome" class.won={outcome.verdict == :win}>
    <h2>
      <Icon name={if outcome.verdict == :win { icons.trophy } else { icons.ghost }}/>
      {outcome.sentence()}
    </h2>
    <p>"A score is words plus hints, and the lower wins. The pale ribbon is the rival's."</p>
  </div>
}

view Figures() {
  left_flaps = game.flaps.count(flap => flap.side == :left)

  <dl>
    <div><dt>"Words"</dt><dd>"{game.dive.strokes.size}"</dd></div>
    <div><dt>"Hints"</dt><dd>"{game.hints_taken}"</dd></div>
    <div class="fin-left"><dt>"Left flaps"</dt><dd>"{left_flaps}"</dd></div>
    <div class="fin-right"><dt>"Right flaps"</dt><dd>"{game.flaps.size - left_flaps}"</dd></div>
  </dl>
}

view WordList(dive: Dive, label: Str) {
  <ol aria-label={label}>
    for stroke in dive.strokes key stroke.word {
      <li>
        <span class="word"><Letters word={stroke.word} layout={stroke.layout}/></span>
        if stroke.bite is not none { <small>" caught the {stroke.food.prey.label}"</small> }
      </li>
    }
  </ol>
}
