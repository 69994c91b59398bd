// How letters become flaps, and flaps become a path.
import math { tau }
import ./canyon { Canyon, Point, floor_depth, whole_meters }
import ./keyboard { Layout, Side }

// `heading` is in degrees, where 0 is straight down and 90 is toward the right of the screen.
pub data Pose { at: Point, heading: Int }

pub const start = Pose { at: Point { x: 0, y: 0 }, heading: 0 }

// `pose` is where the flap leaves the octopus.
pub data Flap { letter: u8, side: Side, pose: Pose }

// A fresh fin glides, and one that has just flapped spins. Both turn toward that fin's side.
table Beat | degrees: Int | meters: F64 {
  glide    | 10           | 48.0
  spin     | 30           | 32.0
}

// The path that a word takes. The preview, the hint and the dive all use this one function.
pub fn path(canyon: Canyon, layout: Layout, from: Pose, word: Str) -> List<Flap> {
  claim spells(result, word, layout)
  claim every flap in result { canyon.is_open(flap.pose.at) }

  var flaps = List<Flap>(), pose = from
  for letter in word.bytes {
    side = layout.side_of(letter)
    beat: Beat = if flaps.last()?.side == side { :spin } else { :glide }
    turn = if side == :left { -beat.degrees } else { beat.degrees }
    pose = advance(canyon, pose.at, pose.heading + turn, beat.meters)
    flaps.push(Flap { letter, side, pose })
  }

  flaps
}

// Each letter makes exactly one flap, in order, on that letter's side of the layout.
pub spec fn spells(flaps: [Flap], word: Str, layout: Layout) -> Bool {
  flaps.size == word.size and every at in 0..word.size {
    flaps[at].letter == word[at] and flaps[at].side == layout.side_of(word[at])
  }
}

pub fn end_of(flaps: [Flap], from: Pose) -> Pose { flaps.last()?.pose else from }

// Swims ahead, unless that would end in rock, in which case the octopus bounces off it.
fn advance(canyon: Canyon, from: Point, heading: Int, meters: F64) -> Pose {
  claim canyon.is_open(result.at)

  aim = ahead(from, heading, meters)
  blocked = canyon.confine(aim)
  var course = heading
  if blocked.y != aim.y { course = 180 - course }

  // A wall that slopes can be met while swimming away from it, and then only nudges the octopus.
  if (aim.x - blocked.x) * (aim.x - from.x) > 0 { course = -course }
  at = if course == heading { blocked } else { canyon.confine(ahead(from, course, meters)) }
  Pose { at, heading: course.floor_mod(360) }
}

fn ahead(from: Point, heading: Int, meters: F64) -> Point {
  angle = radians(heading)
  Point {
    x: from.x + whole_meters(meters * angle.sin()),
    y: from.y + whole_meters(meters * angle.cos()),
  }
}

pub fn radians(degrees: Int) -> F64 { F64(degrees) * tau / 360.0 }
