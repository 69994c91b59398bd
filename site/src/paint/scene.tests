import ../helpers { dive_after }
import ../playback { Playhead }

// Shows one frame, in which this many of the dive's flaps have been swum.
fn watch(edit motion: Motion, dive: Dive, flaps_done: Size) {
  shown = Scene {
    dive,
    swimmer: playback.swimmer(playback.all_flaps(dive), Playhead(flaps_done)),
    meal: playback.meal(dive, flaps_done),
    wake: [],
    preview: [],
    is_playable: false,
    is_on_target: false,
  }

  motion.follow(shown, Vector(800.0, 600.0), 0.1)
}

// A picture starts afresh after a reload, after the ribbon, and in each frame of reduced motion.
test "a picture that starts after a catch has no sparks on the next food" {
  var motion = Motion()
  watch(edit motion, dive_after("hockey"), 6)
  expect motion.last_catch is none
}

test "a catch by a word's last flap sparks where the food was" {
  var motion = Motion()
  for flaps_done in 0..=6 { watch(edit motion, dive_after("hockey"), flaps_done) }
  expect motion.last_catch?.at == Vector(151.0, 300.0)
}
