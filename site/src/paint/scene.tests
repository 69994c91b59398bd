import ../helpers { dive_after, whole_dive }
import ../playback { Playhead }
import ../vocabulary

// Shows one frame, in which this many of the dive's flaps have been swum.
fn watch(edit motion: Motion, dive: Dive, flaps_done: Size) {
  shown = Scene {
    dive,
    swimmer: playback.swimmer(playback.all_flaps(dive), Playhead(flaps_done)),
    meal: playback.meal(dive, flaps_done),
    wake: [],
    preview: [],
    is_playable: false,
    is_on_target: false,
  }

  motion.follow(shown, Vector(800.0, 600.0), 0.1)
}

// A picture starts afresh after a reload, after the ribbon, and in each frame of reduced motion.
test "a picture that starts after a catch has no sparks on the next food" {
  var motion = Motion()
  watch(edit motion, dive_after("hockey"), 6)
  expect motion.last_catch is none
}

test "a catch by a word's last flap sparks where the food was" {
  var motion = Motion()
  for flaps_done in 0..=6 { watch(edit motion, dive_after("hockey"), flaps_done) }
  expect motion.last_catch?.at == Vector(151.0, 300.0)
}

test "a catch that's taken back loses its sparks, and sparks again when it's made again" {
  var motion = Motion()
  for _ in 0..2 {
    for flaps_done in 0..=6 { watch(edit motion, dive_after("hockey"), flaps_done) }
    expect motion.last_catch?.at == Vector(151.0, 300.0)
    watch(edit motion, dive_after(""), 0)
    expect motion.last_catch is none and motion.food_at == Vector(151.0, 300.0)
  }
}

// Each catch of a dive, as the number of flaps that it took, and the food's place.
fn catches_of(dive: Dive) -> List<(Int, Vector)> {
  var catches = List<(Int, Vector)>(), flaps_before = 0
  for stroke in dive.strokes {
    if stroke.bite is some(bite) {
      catches.push((flaps_before + bite + 1, Vector.at(stroke.food.at)))
    }

    flaps_before += stroke.flaps.size
  }

  catches
}

// A frame may show the same flap again, or be many flaps on, as after a change of layout.
test "sparks are only ever where food was caught since the picture started" (
  start: u8,
  strides: List<u8>,
) {
  dive = dive_after(whole_dive)
  flap_count = playback.all_flaps(dive).size
  joined = Int(start) % (flap_count + 1)
  var motion = Motion(), flaps_done = joined
  for stride in [0] + strides.map(stride => Int(stride) % 12) {
    flaps_done = min(flaps_done + stride, flap_count)
    watch(edit motion, dive, flaps_done)
    latest = catches_of(dive).last_where(((flaps, _)) => joined < flaps <= flaps_done)
    expect motion.last_catch?.at == latest.map(((_, place)) => place)
  }
}

// No part of the octopus is as far as 95 m from its place.
test "even a picture that's 140 pixels high has the whole octopus, whatever is previewed" (
  turns: u8,
  pick: u16,
) {
  words = whole_dive.words().list()
  dive = dive_after(words[..Int(turns) % words.size].join(" "))
  flaps = playback.all_flaps(dive)
  shown = Scene {
    dive,
    swimmer: playback.swimmer(flaps, Playhead(flaps.size)),
    meal: playback.meal(dive, flaps.size),
    wake: [],
    preview: dive.preview(vocabulary.words[Int(pick) % vocabulary.words.size], :qwerty),
    is_playable: true,
    is_on_target: false,
  }

  camera = shown.framing(Vector(320.0, 140.0))
  for room in [
    shown.swimmer.position - camera.top_left(),
    camera.bottom_right() - shown.swimmer.position,
  ] {
    expect room.x > 95.0 and room.y > 95.0
  }
}
