// The figures that lie over the canvas.
import ./food { Prey }
import ./game
import ./swim

live depth = swim.end_of(game.flaps[..game.flaps_done], swim.start).at.y

pub view Gauges() {
  <dl>
    <div><dt>"Depth"</dt><dd id="depth">"{@depth.with_commas()} m"</dd></div>
    <div><dt>"Words"</dt><dd id="words">"{game.dive.strokes.size}"</dd></div>
    <div>
      <dt>"Eaten"</dt>
      <dd id="eaten">
        <span class="sr-only">"{game.meal.catches} of {Prey.all.size}"</span>
        for prey in Prey.all {
          <span class="pip" class.lit={Int(prey) < game.meal.catches}></span>
        }
      </dd>
    </div>
  </dl>
}
