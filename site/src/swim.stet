// How letters become flaps, and flaps become a path.
import math { tau }
import ./canyon { Canyon, Point, floor_depth, whole_meters }
import ./keyboard { Layout, Side }

// `heading` is in degrees, where 0 is straight down and 90 is toward the right of the screen.
pub data Pose { at: Point, heading: Int }

pub const start = Pose { at: Point { x: 0, y: 0 }, heading: 0 }

// `pose` is where the flap leaves the octopus.
pub data Flap { letter: u8, side: Side, pose: Pose }

// A fresh fin glides, and one that has just flapped spins. Both turn toward that fin's side.
table Beat | degrees: Int | meters: F64 {
  glide    | 10           | 48.0
  spin     | 30           | 32.0
}

// The path that a word takes. The preview, the hint and the dive all use this one function.
pub fn path(canyon: Canyon, layout: Layout, from: Pose, word: Str) -> List<Flap> {
  claim spells(result, word, layout)
  claim is_swum_from(result, from, canyon)
  claim every flap in result { canyon.is_open(flap.pose.at) }

  var flaps = List<Flap>(), pose = from
  for letter in word.bytes {
    invariant is_swum_from(flaps, from, canyon) and pose == end_of(flaps, from)

    side = layout.side_of(letter)
    beat: Beat = if flaps.last()?.side == side { :spin } else { :glide }
    pose = after_flap(canyon, pose, side, beat)
    flaps.push(Flap { letter, side, pose })
  }

  flaps
}

// Each letter makes exactly one flap, in order, on that letter's side of the layout.
pub spec fn spells(flaps: [Flap], word: Str, layout: Layout) -> Bool {
  flaps.size == word.size and every at in 0..word.size {
    flaps[at].letter == word[at] and flaps[at].side == layout.side_of(word[at])
  }
}

// The first flap starts at `from`, and each other where the one before it ended. A flap spins only
// if it repeats a fin, so the first never does.
pub spec fn is_swum_from(flaps: [Flap], from: Pose, canyon: Canyon) -> Bool {
  every at, flap in flaps {
    before = if at == 0 { from } else { flaps[at - 1].pose }
    beat: Beat = if at > 0 and flaps[at - 1].side == flap.side { :spin } else { :glide }
    flap.pose == after_flap(canyon, before, flap.side, beat)
  }
}

pub fn end_of(flaps: [Flap], from: Pose) -> Pose {
  claim result == if flaps.is_empty() { from } else { flaps[flaps.size - 1].pose }

  flaps.last()?.pose else from
}

fn after_flap(canyon: Canyon, from: Pose, side: Side, beat: Beat) -> Pose {
  spec degrees = if beat == :spin { 30 } else { 10 }
  spec turned = if side == :left { from.heading - degrees } else { from.heading + degrees }

  // A flap turns toward its own fin, and a bounce can only mirror that.
  claim any course in [turned, -turned, 180 - turned, turned - 180] {
    result.heading == course.floor_mod(360)
  }

  turn = if side == :left { -beat.degrees } else { beat.degrees }
  advance(canyon, from.at, from.heading + turn, beat.meters)
}

// Swims ahead, unless that would end in rock, in which case the octopus bounces off it.
fn advance(canyon: Canyon, from: Point, heading: Int, meters: F64) -> Pose {
  claim canyon.is_open(result.at)

  aim = ahead(from, heading, meters)
  blocked = canyon.confine(aim)
  var course = heading
  if blocked.y != aim.y { course = 180 - course }

  // A wall that slopes can be met while swimming away from it, and then only nudges the octopus.
  if (aim.x - blocked.x) * (aim.x - from.x) > 0 { course = -course }
  at = if course == heading { blocked } else { canyon.confine(ahead(from, course, meters)) }
  Pose { at, heading: course.floor_mod(360) }
}

fn ahead(from: Point, heading: Int, meters: F64) -> Point {
  angle = radians(heading)
  Point {
    x: from.x + whole_meters(meters * angle.sin()),
    y: from.y + whole_meters(meters * angle.cos()),
  }
}

pub fn radians(degrees: Int) -> F64 { F64(degrees) * tau / 360.0 }
