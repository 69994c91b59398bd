// A dive: the words that have been played, and what they caught.
import ./canyon { Canyon, CanyonNumber }
import ./food { Food, Prey }
import ./keyboard { Layout }
import ./swim { Flap, Pose }

// One accepted word. `food` is what it chased, and `bite` is the flap that caught that, if any did.
pub data Stroke { word: Text, layout: Layout, flaps: List<Flap>, food: Food, bite: Int? }

pub type Refusal = finished | unknown | used

pub type Dive { pub readonly canyon: Canyon, pub readonly strokes: List<Stroke> }
  // No word is used twice.
  claim every later in 0..@strokes.size {
    every earlier in 0..later { @strokes[earlier].word != @strokes[later].word }
  }
  // Every flap was made by a letter, on the layout that its word was played with.
  claim every stroke in @strokes { swim.spells(stroke.flaps, stroke.word, stroke.layout) }
  // Each word starts where the last one ended, and facing the same way.
  claim every turn, stroke in @strokes {
    swim.is_swum_from(stroke.flaps, pose_after(@strokes[..turn]), @canyon)
  }
  // No flap ends in rock.
  claim every stroke in @strokes {
    every flap in stroke.flaps { @canyon.is_open(flap.pose.at) }
  }

// Where the latest flap of these words left the octopus.
pub spec fn pose_after(strokes: [Stroke]) -> Pose {
  last = strokes.last() else return swim.start
  last.flaps.last()?.pose else pose_after(strokes[..strokes.size - 1])
}

pub fn Dive.new(number: CanyonNumber) -> Dive { Dive { canyon: Canyon(number), strokes: [] } }

pub fn Dive.pose(self) -> Pose {
  claim result == pose_after(@strokes)

  for turn, stroke in reverse @strokes {
    invariant pose_after(@strokes) == pose_after(@strokes[..turn])

    if stroke.flaps.last() is some(flap) { return flap.pose }
  }

  swim.start
}

pub fn Dive.catches(self) -> Int { @strokes.count(stroke => stroke.bite is not none) }

// The food that's being chased, or none once it's all been eaten. With `further_misses`, it's where
// that food will have drifted to.
pub fn Dive.food(self, further_misses: Int = 0) -> Food? {
  claim (result is none) == @is_finished()

  prey = try Prey.all.get(@catches())
  misses = @strokes.count(stroke => stroke.food.prey == prey)
  Food { prey, at: prey.position(@canyon, misses + further_misses) }
}

pub fn Dive.is_finished(self) -> Bool { @catches() >= Prey.all.size }

pub fn Dive.has_used(self, word: Str) -> Bool {
  claim result == any stroke in @strokes { stroke.word == word }

  @strokes.any(stroke => stroke.word == word)
}

pub fn Dive.preview(self, word: Str, layout: Layout) -> List<Flap> {
  claim swim.spells(result, word, layout)
  claim swim.is_swum_from(result, pose_after(@strokes), @canyon)

  swim.path(@canyon, layout, @pose(), word)
}

pub fn Dive.would_catch(self, word: Str, layout: Layout) -> Bool {
  food = @food() else return false
  first_bite(@preview(word, layout), food) is not none
}

// Why a word can't be played, or none if it can.
pub fn Dive.refusal(self, word: Str, vocabulary: [Text]) -> Refusal? {
  if @is_finished() { return :finished }
  if not vocabulary.has(word) { return :unknown }
  if @has_used(word) { :used } else { none }
}

pub fn Dive.play(edit self, word: Str, layout: Layout, vocabulary: [Text]) {
  claim succeeds == (vocabulary.has(word) and not old @has_used(word) and not old @is_finished())
  claim if fails { identical(self, old self) }

  // An accepted word is added after the others, and swims exactly as it was previewed.
  claim if succeeds { @strokes.size == old @strokes.size + 1 }
  claim every at, stroke in old @strokes { @strokes[at] == stroke }
  claim if succeeds {
    @strokes.last() is some(last)
      and last.word == word
      and last.layout == layout
      and last.flaps == old @preview(word, layout)
  }

  // A catch that the preview promises is made, and no other.
  claim if (old self).would_catch(word, layout) returns promised {
    @catches() == old @catches() + (if succeeds and promised { 1 } else { 0 })
  }

  if @refusal(word, vocabulary) is some(reason) { fail reason }
  food = @food() else fail Refusal.finished
  flaps = @preview(word, layout)
  bite = first_bite(flaps, food)
  @strokes.push(Stroke { word, layout, flaps, food, bite })
}

// Any flap can catch the food, and the rest of the word is still swum.
fn first_bite(flaps: [Flap], food: Food) -> Int? {
  claim (result is not none) == any flap in flaps { food.is_in_reach(flap.pose.at) }

  flaps.find_where(flap => food.is_in_reach(flap.pose.at))
}
