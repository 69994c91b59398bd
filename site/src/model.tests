// A plain model of a whole dive, written from README.md. It takes the canyon's walls and the places
// in each eddy as given, and must share nothing else with the code that it checks.
import ./canyon { Canyon, CanyonNumber, Point }
import ./food { Prey }
import ./keyboard { Layout }

const rings = [76, 72, 68, 64, 60, 56, 52, 48]

table left_keys(layout: Layout) -> Str {
  :qwerty or :azerty => "abcdefgqrstvwxz"
  :qwertz            => "abcdefgqrstvwxy"
  :dvorak            => "aeijkopquxy"
  :colemak           => "abcdfgpqrstvwxz"
}

pub type Bounce = mouth | floor | left_wall | right_wall

pub data Octopus { x: Int = 0, y: Int = 0, degrees: Int = 0 }

fn Octopus.step(self, meters: F64) -> Octopus {
  angle = F64(@degrees).to_radians()
  across = (meters * angle.sin()).round().to_int() else panic("not a number")
  down = (meters * angle.cos()).round().to_int() else panic("not a number")
  Octopus { ..self, x: @x + across, y: @y + down }
}

fn Octopus.meters_from(self, point: Point) -> F64 {
  F64((@x - point.x).pow(2) + (@y - point.y).pow(2)).sqrt()
}

pub data Move { is_left: Bool, end: Octopus, bounces: List<Bounce> }

pub data Model {
  canyon: Canyon,
  moves: List<Move> = [],
  used: List<Text> = [],
  layouts: List<Layout> = [],
  eaten: Int = 0,
  misses: Int = 0,
}

pub fn Model.new(number: CanyonNumber) -> Model { Model { canyon: Canyon(number) } }

pub fn Model.octopus(self) -> Octopus { @moves.last()?.end else Octopus {} }

pub fn Model.food(self) -> Point? {
  if @eaten == rings.size { none } else { Prey.all[@eaten].position(@canyon, @misses) }
}

pub fn Model.has_bounced(self, off: Bounce) -> Bool { @moves.any(move => move.bounces.has(off)) }

fn Model.flap(self, from: Octopus, is_left: Bool, is_repeat: Bool) -> Move {
  (turn, meters) = if is_repeat { (30, 32.0) } else { (10, 48.0) }
  var turned = Octopus { ..from, degrees: from.degrees + (if is_left { -turn } else { turn }) }

  aim = turned.step(meters)
  walls = @canyon.gap_at(aim.y)
  var bounces = List<Bounce>()
  if aim.y < 0 { bounces.push(:mouth) }
  if aim.y > 2700 { bounces.push(:floor) }
  if aim.x < walls.left and aim.x < from.x { bounces.push(:left_wall) }
  if aim.x > walls.right and aim.x > from.x { bounces.push(:right_wall) }
  for bounce in bounces {
    turned.degrees = (if bounce is :mouth | :floor { 180 } else { 360 }) - turned.degrees
  }

  end = turned.step(meters)
  gap = @canyon.gap_at(end.y)
  (x, y) = (end.x.clamp(gap.left, gap.right), end.y.clamp(0, 2700))
  Move { is_left, end: Octopus { x, y, degrees: end.degrees.floor_mod(360) }, bounces }
}

fn Model.swim(self, word: Str, layout: Layout) -> List<Move> {
  var moves = List<Move>()
  for letter in word.bytes {
    is_left = left_keys(layout).has(letter)
    from = moves.last()?.end else @octopus()
    moves.push(@flap(from, is_left, moves.last()?.is_left == is_left))
  }

  moves
}

// Returns false if the word is refused.
pub fn Model.play(edit self, word: Str, layout: Layout) -> Bool {
  food = @food() else return false
  if @used.has(word) { return false }

  moves = @swim(word, layout)
  if moves.any(move => move.end.meters_from(food) <= F64(rings[@eaten])) {
    @eaten += 1
    @misses = 0
  } else {
    @misses += 1
  }

  @moves.append(moves)
  @used.push(word)
  @layouts.push(layout)
  true
}

// Swims a whole new dive, in which the latest word is never played.
pub fn Model.take_back(edit self) -> Text? {
  if @used.is_empty() or @eaten == 8 { return none }
  var again = Model { canyon: @canyon }
  for turn in 0..@used.size - 1 { _ = again.play(@used[turn], @layouts[turn]) }
  word: Text = @used[@used.size - 1]
  self = again
  word
}

pub fn Model.hint(self, layout: Layout, words: [Text]) -> Text? {
  food = try @food()
  var best: Text? = none, least = 0.0
  for word in words {
    if @used.has(word) { continue }
    meters = @swim(word, layout)[word.size - 1].end.meters_from(food)
    if best is none or meters < least {
      best = word
      least = meters
    }
  }

  best
}
