// A word is settled as soon as it's accepted, and the picture then catches up a flap at a time.
// These functions say what shows once some number of the dive's flaps have been swum.
import ./dive { Dive, Stroke, courses_eaten }
import ./food { Food }
import ./keyboard { Side }
import ./swim { Flap }
import ./vector { Vector }

const flap_milliseconds = 200.0

// How many flaps the picture has finished, and how far it is through the next.
pub type Playhead { pub readonly flaps_done: Size, pub readonly phase: F64 }

pub fn Playhead.new(flaps_done: Size, phase: F64 = 0.0) -> Playhead {
  claim result.flaps_done == flaps_done and identical(result.phase, phase)

  Playhead { flaps_done, phase }
}

// Moves on by one frame, in a dive that has `flap_count` flaps.
pub fn Playhead.advance(edit self, milliseconds: F64, flap_count: Size) {
  // However long a frame takes, as in a hidden tab, no flap is skipped, repeated or made up.
  claim old @flaps_done <= @flaps_done <= old @flaps_done + 1
  claim if old @flaps_done >= flap_count { @flaps_done == old @flaps_done }

  // Nor does it stall: a frame as long as a flap finishes one.
  claim if old @flaps_done < flap_count
      and old @phase >= 0.0
      and milliseconds >= flap_milliseconds {
    @flaps_done == old @flaps_done + 1
  }

  if @flaps_done >= flap_count { return }
  @phase += min(milliseconds / flap_milliseconds, 1.0)
  if @phase < 1.0 { return }
  @flaps_done += 1
  @phase = if @flaps_done == flap_count { 0.0 } else { @phase - 1.0 }
}

// Moves on by one frame, to a goal that something else sets the pace of.
pub fn Playhead.follow(edit self, goal: Playhead) {
  // No flap is skipped, even if frames are too slow to keep up with the goal.
  claim @flaps_done == min(goal.flaps_done, old @flaps_done + 1)

  self = if goal.flaps_done > @flaps_done + 1 {
    Playhead(@flaps_done + 1, phase: 0.5)
  } else {
    goal
  }
}

// Comes to rest after `flap_count` flaps, if it had got any further.
pub fn Playhead.cut_back(edit self, flap_count: Size) {
  claim if old @flaps_done < flap_count {
    identical(self, old self)
  } else {
    @flaps_done == flap_count and @phase == 0.0
  }

  if @flaps_done >= flap_count { self = Playhead(flap_count) }
}

// `angle` is the heading in radians. `flap` is the one under way, and `phase` goes from 0 to 1 in
// it.
pub data Swimmer { position: Vector, angle: F64, flap: Flap?, phase: F64 }

// Each letter of a dive's words, in order, with its side on the layout that its word was played on.
pub spec fn keys_typed(strokes: [Stroke]) -> [(u8, Side)] {
  strokes.flat_map(
    stroke => stroke.word.bytes.map(letter => (letter, stroke.layout.side_of(letter)))
  )
}

pub spec fn flaps_in(strokes: [Stroke]) -> Int { strokes.sum(stroke => stroke.flaps.size) }

// The flaps that the page shows, sounds and counts.
pub fn all_flaps(dive: Dive) -> List<Flap> {
  claim result.map(flap => (flap.letter, flap.side)) == keys_typed(dive.strokes)

  // They're the dive's own flaps, so each also ends where it was previewed.
  claim result.size == flaps_in(dive.strokes)
  claim every turn, stroke in dive.strokes {
    every at, flap in stroke.flaps { result.get(flaps_in(dive.strokes[..turn]) + at) == flap }
  }

  dive.strokes.flat_map(stroke => stroke.flaps)
}

pub fn swimmer(flaps: [Flap], playhead: Playhead) -> Swimmer {
  claim result.flap == flaps.get(playhead.flaps_done)

  (done, phase) = (playhead.flaps_done, playhead.phase)
  from = swim.end_of(flaps[..done], swim.start)
  to = flaps.get(done)?.pose else from
  shortest_turn = (to.heading - from.heading + 180).floor_mod(360) - 180
  Swimmer {
    position: Vector.at(from.at).toward(Vector.at(to.at), phase),
    angle: swim.radians(from.heading) + swim.radians(shortest_turn) * phase,
    flap: flaps.get(done),
    phase,
  }
}

// `food` is none from a bite until the end of that word, and once there's nothing left to eat.
pub data Meal { catches: Int, food: Food? }

pub fn meal(dive: Dive, flaps_done: Int) -> Meal {
  // While a word is swum, its own food shows, and is counted when the flap that catches it ends.
  claim every turn, stroke in dive.strokes {
    swum = flaps_done - flaps_in(dive.strokes[..turn])
    eaten = courses_eaten(dive.strokes[..turn])
    if 0 <= swum < stroke.flaps.size {
      if stroke.bite is some(bite) and swum > bite {
        result.catches == eaten + 1 and result.food is none
      } else {
        result.catches == eaten and result.food == stroke.food
      }
    }
  }

  // At rest, the food that shows is the one that the preview and the hint aim at.
  claim if flaps_done >= flaps_in(dive.strokes) {
    result.catches == courses_eaten(dive.strokes) and result.food == dive.food()
  }

  var catches = 0, remaining = flaps_done
  for turn, stroke in dive.strokes {
    invariant catches == courses_eaten(dive.strokes[..turn])
    invariant remaining == flaps_done - flaps_in(dive.strokes[..turn])
    invariant every past in 0..turn {
      flaps_done >= flaps_in(dive.strokes[..past]) + dive.strokes[past].flaps.size
    }

    is_caught = stroke.bite is some(bite) and bite < remaining
    if is_caught { catches += 1 }
    if remaining < stroke.flaps.size {
      return Meal { catches, food: if is_caught { none } else { stroke.food } }
    }

    remaining -= stroke.flaps.size
  }

  Meal { catches, food: dive.food() }
}
