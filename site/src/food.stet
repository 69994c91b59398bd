// What there is to eat, and how it drifts.
import math { tau }
import random
import ./canyon { Canyon, Point, whole_meters }

// The courses of a dive, from the shallowest to the deepest. The octopus catches one when a flap
// ends within `reach` meters of it.
pub table Prey  | label: Str      | reach: Int {
  krill         | "krill"         | 76
  sea_butterfly | "sea butterfly" | 72
  bristle_worm  | "bristle worm"  | 68
  amphipod      | "amphipod"      | 64
  sea_angel     | "sea angel"     | 60
  arrow_worm    | "arrow worm"    | 56
  isopod        | "isopod"        | 52
  copepod       | "copepod"       | 48
}

// The rings shrink as the dive goes down.
claim every earlier: Prey {
  every later: Prey {
    if Int(earlier) < Int(later) { 0 < later.reach < earlier.reach }
  }
}

const depth_between_courses = 310
const eddy_half_width = 110.0
const eddy_half_height = 55.0
const words_around_eddy = 11.0

// Each course circles in an eddy of its own. It moves once for each word that misses it, and not
// with the clock, so there's time to think and a preview never goes stale.
pub fn Prey.position(self, canyon: Canyon, misses: Int) -> Point {
  claim canyon.is_open(result)

  course = Int(self) + 1
  var rng = random.stream(canyon.number, course)
  depth = course * depth_between_courses
  center = canyon.gap_at(depth).middle() + rng.between(-150, 150)
  spin = if rng.chance(0.5) { 1.0 } else { -1.0 }
  angle = tau * (rng.float() + spin * F64(misses) / words_around_eddy)
  canyon.confine(Point {
    x: center + whole_meters(eddy_half_width * angle.cos()),
    y: depth + whole_meters(eddy_half_height * angle.sin()),
  })
}

pub data Food { prey: Prey, at: Point }

pub fn Food.is_in_reach(self, point: Point) -> Bool {
  spec across = point.x - @at.x
  spec down = point.y - @at.y
  claim result == (across * across + down * down <= @prey.reach * @prey.reach)

  point.squared_distance(@at) <= @prey.reach * @prey.reach
}
