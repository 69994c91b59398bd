// The shape of a canyon. The rules use whole meters, so a preview, a hint and the swim itself agree
// exactly.
import random

pub const floor_depth = 2700
const section_height = 300

pub const canyon_count = 99_999
pub type CanyonNumber = Int where 1 <= it <= canyon_count

// Everyone gets the same canyon on the same day in UTC. The first was on January 1, 2027.
pub fn canyon_of_the_day(now: Moment) -> CanyonNumber {
  first_day = 20_819
  (now.ms().floor_div(24h.ms()) - first_day).floor_mod(canyon_count) + 1
}

// `y` is the depth below the canyon's mouth, where a dive begins.
pub data Point { x: Int, y: Int }

pub fn Point.squared_distance(self, other: Point) -> Int {
  (@x - other.x) * (@x - other.x) + (@y - other.y) * (@y - other.y)
}

pub fn Point.distance(self, other: Point) -> F64 { F64(@squared_distance(other)).sqrt() }

pub fn whole_meters(length: F64) -> Int { length.round().to_int() else panic("not a length") }

// The open water between the two walls at one depth.
pub data Gap { left: Int, right: Int }

pub fn Gap.middle(self) -> Int { (@left + @right) / 2 }

// There's a gap at the top of each section, and the walls curve from one to the next.
pub type Canyon { pub readonly number: CanyonNumber, gaps: List<Gap> }

// A number always gives the same canyon, so friends can compare their dives.
pub fn Canyon.new(number: CanyonNumber) -> Canyon {
  var rng = random.new(number)
  var gaps: List<Gap> = [Gap { left: -400, right: 400 }]
  var middle = 0, direction = if rng.chance(0.5) { 1 } else { -1 }
  for _ in 0..=floor_depth / section_height {
    if rng.chance(0.3) or middle * direction > 400 { direction = -direction }
    middle += direction * rng.between(90, 210)
    half_width = rng.between(270, 380)
    gaps.push(Gap { left: middle - half_width, right: middle + half_width })
  }

  Canyon { number, gaps }
}

pub fn Canyon.gap_at(self, depth: Int) -> Gap {
  y = depth.clamp(0, floor_depth)
  above = @gaps[y / section_height]
  below = @gaps[y / section_height + 1]
  down = y % section_height
  Gap { left: ease(above.left, below.left, down), right: ease(above.right, below.right, down) }
}

// An S-curve from `top` to `bottom`, read `down` meters into a section.
fn ease(top: Int, bottom: Int, down: Int) -> Int {
  top + (bottom - top) * down * down * (3 * section_height - 2 * down) / section_height.pow(3)
}

pub fn Canyon.is_open(self, point: Point) -> Bool {
  gap = @gap_at(point.y)
  0 <= point.y <= floor_depth and gap.left <= point.x <= gap.right
}

// Moves a point out of the rock, if it's in it.
pub fn Canyon.confine(self, point: Point) -> Point {
  claim @is_open(result)
  claim if @is_open(point) { result == point }

  y = point.y.clamp(0, floor_depth)
  gap = @gap_at(y)
  Point { x: point.x.clamp(gap.left, gap.right), y }
}
