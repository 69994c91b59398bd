// The figures that lie over the canvas.
import icons { Icon }
import ./current
import ./food { Prey }
import ./game
import ./playback
import ./playheads
import ./rival { Rival }
import ./swim

live depth = swim.end_of(playheads.flaps[..playheads.flaps_done], swim.start).at.y
live ghost_depth = swim.end_of(playheads.ghost_flaps[..playheads.ghost_flaps_done], swim.start).at.y

pub view Gauges() {
  <dl>
    <div><dt>"Depth"</dt><dd id="depth">"{@depth.with_commas()} m"</dd></div>
    <div><dt>"Words"</dt><dd id="words">"{current.dive.strokes.size}"</dd></div>
    <div><dt>"Eaten"</dt><dd id="eaten"><Pips catches={playheads.meal.catches}/></dd></div>
  </dl>
}

pub view RivalGauge(rival: Rival) {
  live catches = playback.meal(rival.dive, playheads.ghost_flaps_done).catches

  <section class="rival" aria-label="Your rival">
    <dl>
      <div><dt>"Rival's score"</dt><dd><Icon name={icons.ghost}/>"{rival.score()}"</dd></div>
      <div><dt>"Depth"</dt><dd class="depth">"{@ghost_depth.with_commas()} m"</dd></div>
      <div><dt>"Eaten"</dt><dd><Pips catches={@catches}/></dd></div>
    </dl>
    <button
      class="small"
      on.click={
        game.stop_racing()
        Window.focus("word")
      }
    >
      "Stop racing"
    </button>
  </section>
}

view Pips(catches: Int) {
  <span class="sr-only">"{catches} of {Prey.all.size}"</span>
  for prey in Prey.all { <span class="pip" class.lit={Int(prey) < catches}></span> }
}
