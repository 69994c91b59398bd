// A dive: the words that have been played, and what they caught.
import ./canyon { Canyon, CanyonNumber }
import ./food { Food, Prey }
import ./keyboard { Layout }
import ./swim { Flap, Pose }

// One accepted word. `food` is what it chased, and `bite` is the flap that caught that, if any did.
pub data Stroke { word: Text, layout: Layout, flaps: List<Flap>, food: Food, bite: Int? }

pub type Refusal = finished | unknown | used

pub type Dive { pub readonly canyon: Canyon, pub readonly strokes: List<Stroke> }
  // A number always stands for the same canyon.
  claim @canyon == Canyon(@canyon.number)
  // No word is used twice.
  claim every later in 0..@strokes.size {
    every earlier in 0..later { @strokes[earlier].word != @strokes[later].word }
  }
  // Every flap was made by a letter, on the layout that its word was played with.
  claim every stroke in @strokes { swim.spells(stroke.flaps, stroke.word, stroke.layout) }
  // Each word starts where the last one ended, and facing the same way.
  claim every turn, stroke in @strokes {
    swim.is_swum_from(stroke.flaps, pose_after(@strokes[..turn]), @canyon)
  }
  // The courses come one at a time and in order, and each drifts once for each word that misses it.
  claim every turn, stroke in @strokes { is_food_after(stroke.food, @strokes[..turn], @canyon) }
  // Food is caught by the first flap that ends in its ring, and never from outside it.
  claim every stroke in @strokes { is_first_bite(stroke.bite, stroke.flaps, stroke.food) }
  // No flap ends in rock.
  claim every stroke in @strokes {
    every flap in stroke.flaps { @canyon.is_open(flap.pose.at) }
  }

// Where the latest flap of these words left the octopus.
pub spec fn pose_after(strokes: [Stroke]) -> Pose {
  last = strokes.last() else return swim.start
  last.flaps.last()?.pose else pose_after(strokes[..strokes.size - 1])
}

pub spec fn courses_eaten(strokes: [Stroke]) -> Int {
  strokes.count(stroke => stroke.bite is not none)
}

// How many words have been played since the latest catch.
pub spec fn misses_in_a_row(strokes: [Stroke]) -> Int {
  claim 0 <= result <= strokes.size

  last = strokes.last() else return 0
  if last.bite is none { misses_in_a_row(strokes[..strokes.size - 1]) + 1 } else { 0 }
}

// The food is the first course that these words haven't eaten, and has drifted once for each miss.
pub spec fn is_food_after(food: Food, strokes: [Stroke], canyon: Canyon) -> Bool {
  Int(food.prey) == courses_eaten(strokes)
    and food.at == food.prey.position(canyon, misses_in_a_row(strokes))
}

pub spec fn is_first_bite(bite: Int?, flaps: [Flap], food: Food) -> Bool {
  match bite {
    some(first) => 0 <= first < flaps.size
      and food.is_in_reach(flaps[first].pose.at)
      and every at in 0..first { not food.is_in_reach(flaps[at].pose.at) }
    none => every flap in flaps { not food.is_in_reach(flap.pose.at) }
  }
}

// A dive depends only on its canyon, its words and their layouts. So one that's played again from
// those, as a rival's is, makes the same flaps, chases the same food and catches on the same flaps.
pub proof fn same_words_swim_alike(first: Dive, again: Dive) {
  require first.canyon.number == again.canyon.number and first.strokes.size == again.strokes.size
  require every turn, stroke in first.strokes {
    stroke.word == again.strokes[turn].word and stroke.layout == again.strokes[turn].layout
  }

  claim first.strokes == again.strokes

  strokes_agree(first, again, first.strokes.size)
}

proof fn strokes_agree(first: Dive, again: Dive, words: Int) {
  require first.canyon == again.canyon and 0 <= words <= first.strokes.size == again.strokes.size
  require every turn, stroke in first.strokes {
    stroke.word == again.strokes[turn].word and stroke.layout == again.strokes[turn].layout
  }

  claim first.strokes[..words] == again.strokes[..words]

  if words > 0 {
    strokes_agree(first, again, words - 1)
    (one, other) = (first.strokes[words - 1], again.strokes[words - 1])
    flaps_agree(
      one.flaps,
      other.flaps,
      pose_after(first.strokes[..words - 1]),
      first.canyon,
      one.flaps.size,
    )
    prove one.flaps == other.flaps
    prove one.food == other.food
    prove one.bite == other.bite
  }
}

proof fn flaps_agree(one: [Flap], other: [Flap], from: Pose, canyon: Canyon, count: Int) {
  require 0 <= count <= one.size == other.size
  require every at, flap in one {
    flap.letter == other[at].letter and flap.side == other[at].side
  }

  require swim.is_swum_from(one, from, canyon) and swim.is_swum_from(other, from, canyon)

  claim one[..count] == other[..count]

  if count > 0 { flaps_agree(one, other, from, canyon, count - 1) }
}

pub fn Dive.new(number: CanyonNumber) -> Dive {
  claim result.canyon.number == number and result.strokes.is_empty()

  Dive { canyon: Canyon(number), strokes: [] }
}

pub fn Dive.pose(self) -> Pose {
  claim result == pose_after(@strokes)

  for stroke in reverse @strokes {
    if stroke.flaps.last() is some(flap) { return flap.pose }
  }

  swim.start
}

pub fn Dive.catches(self) -> Int { @strokes.count(stroke => stroke.bite is not none) }

// The food that's being chased, or none once it's all been eaten. With `further_misses`, it's where
// that food will have drifted to.
pub fn Dive.food(self, further_misses: Int = 0) -> Food? {
  claim (result is none) == @is_finished()
  claim if further_misses == 0 and result is some(food) { is_food_after(food, @strokes, @canyon) }

  prey = try Prey.all.get(@catches())
  proof chases_are_misses(@strokes, prey)
  misses = @strokes.count(stroke => stroke.food.prey == prey)
  Food { prey, at: prey.position(@canyon, misses + further_misses) }
}

// The words that have chased an uneaten course are those since the latest catch, if it's the next.
proof fn chases_are_misses(strokes: [Stroke], prey: Prey) {
  require every turn, stroke in strokes { Int(stroke.food.prey) == courses_eaten(strokes[..turn]) }
  require Int(prey) >= courses_eaten(strokes)

  claim strokes.count(stroke => stroke.food.prey == prey)
    == if Int(prey) == courses_eaten(strokes) { misses_in_a_row(strokes) } else { 0 }

  if strokes.size > 0 { chases_are_misses(strokes[..strokes.size - 1], prey) }
}

pub fn Dive.is_finished(self) -> Bool {
  claim result == (courses_eaten(@strokes) == 8)

  @catches() >= Prey.all.size
}

pub fn Dive.has_used(self, word: Str) -> Bool {
  claim result == any stroke in @strokes { stroke.word == word }

  @strokes.any(stroke => stroke.word == word)
}

pub fn Dive.preview(self, word: Str, layout: Layout) -> List<Flap> {
  claim swim.spells(result, word, layout)
  claim swim.is_swum_from(result, pose_after(@strokes), @canyon)

  swim.path(@canyon, layout, @pose(), word)
}

pub fn Dive.would_catch(self, word: Str, layout: Layout) -> Bool {
  food = @food() else return false
  first_bite(@preview(word, layout), food) is not none
}

// Why a word can't be played, or none if it can.
pub fn Dive.refusal(self, word: Str, vocabulary: [Text]) -> Refusal? {
  if @is_finished() { return :finished }
  if not vocabulary.has(word) { return :unknown }
  if @has_used(word) { :used } else { none }
}

pub fn Dive.play(edit self, word: Str, layout: Layout, vocabulary: [Text]) {
  claim succeeds == (vocabulary.has(word) and not old @has_used(word) and not old @is_finished())
  claim if fails { identical(self, old self) }
  claim @canyon == old @canyon

  // An accepted word is added after the others, and swims exactly as it was previewed.
  claim if succeeds { @strokes.size == old @strokes.size + 1 }
  claim every at, stroke in old @strokes { @strokes[at] == stroke }
  claim if succeeds {
    @strokes.last() is some(last)
      and last.word == word
      and last.layout == layout
      and last.flaps == old @preview(word, layout)
  }

  // A catch that the preview promises is made, and no other.
  claim if (old self).would_catch(word, layout) returns promised {
    @catches() == old @catches() + (if succeeds and promised { 1 } else { 0 })
  }

  // Food that's missed drifts to where its arrow pointed.
  claim if succeeds and @catches() == old @catches() { @food() == old @food(further_misses: 1) }

  if @refusal(word, vocabulary) is some(reason) { fail reason }
  food = @food() else fail Refusal.finished
  flaps = @preview(word, layout)
  bite = first_bite(flaps, food)
  @strokes.push(Stroke { word, layout, flaps, food, bite })
}

pub fn Dive.can_take_back(self) -> Bool {
  claim result == (@strokes.size > 0 and courses_eaten(@strokes) < 8)

  not @strokes.is_empty() and not @is_finished()
}

// Removes the latest word and returns it, or returns none if it can't be taken back.
pub fn Dive.take_back(edit self) -> Text? {
  claim (result is not none) == old @can_take_back()
  claim if result is none { identical(self, old self) }
  claim @canyon == old @canyon

  // Only the latest word goes, and it's free to be swum again.
  claim if result is some(word) {
    @strokes.size == old @strokes.size - 1
      and (old @strokes).last()?.word == word
      and not @has_used(word)
      and not @is_finished()
  }

  // The words before it keep their layouts, their paths and their catches.
  claim every turn, stroke in @strokes { stroke == (old @strokes)[turn] }

  // What's left is exactly the dive of someone who swam only those words.
  claim every other: Dive {
    if result is not none and stops_a_word_short(other, old self) { self == other }
  }

  if not @can_take_back() { return none }
  spec before = self
  taken = @strokes.pop()
  prove every other: Dive {
    if stops_a_word_short(other, before) { self == other }
  } by {
    if stops_a_word_short(other, before) { same_words_swim_alike(self, other) }
  }

  taken?.word
}

// The shorter dive is in the same canyon, and has the same words and layouts, but for the latest.
pub spec fn stops_a_word_short(shorter: Dive, dive: Dive) -> Bool {
  shorter.canyon.number == dive.canyon.number
    and shorter.strokes.size == dive.strokes.size - 1
    and every turn, stroke in shorter.strokes {
      stroke.word == dive.strokes[turn].word and stroke.layout == dive.strokes[turn].layout
    }
}

// Any flap can catch the food, and the rest of the word is still swum.
fn first_bite(flaps: [Flap], food: Food) -> Int? {
  claim (result is not none) == any flap in flaps { food.is_in_reach(flap.pose.at) }
  claim is_first_bite(result, flaps, food)

  flaps.find_where(flap => food.is_in_reach(flap.pose.at))
}
