import ./canyon { Point }
import ./dive { Dive, pose_after }
import ./keyboard { Layout }
import ./swim

// The unused word whose previewed path ends nearest the food.
pub fn best_word(dive: Dive, layout: Layout, vocabulary: [Text]) -> Text? {
  claim (result is none) == (dive.is_finished() or vocabulary.all(word => dive.has_used(word)))
  claim if result is some(hint) and dive.food() is some(food) {
    every word in vocabulary {
      dive.has_used(word) or not ends_nearer(dive, layout, word, hint, food.at)
    }
  }

  // A tie goes to the earlier word.
  claim if result is some(hint) and dive.food() is some(food) {
    unused = vocabulary.filter(word => not dive.has_used(word))
    unused.find(hint) is some(place)
      and every earlier in 0..place { ends_nearer(dive, layout, hint, unused[earlier], food.at) }
  }

  // Nobody is offered a word that would then be refused.
  claim if result is some(hint) { dive.refusal(hint, vocabulary) is none }

  target = (try dive.food()).at
  vocabulary
    .filter(word => not dive.has_used(word))
    .min_by(word => miss(dive, layout, word, target))
}

// What "nearer" means in the claims. It mustn't measure with `miss` or its helpers, or one slip
// would change both the hint and its judge.
pub spec fn ends_nearer(dive: Dive, layout: Layout, word: Str, other: Str, food: Point) -> Bool {
  (near, far) = (last_bead(dive, layout, word), last_bead(dive, layout, other))
  square(near.x - food.x) + square(near.y - food.y)
    < square(far.x - food.x) + square(far.y - food.y)
}

spec fn last_bead(dive: Dive, layout: Layout, word: Str) -> Point {
  beads = dive.preview(word, layout)
  if beads.is_empty() { pose_after(dive.strokes).at } else { beads[beads.size - 1].pose.at }
}

spec fn square(length: Int) -> Int { length * length }

// The square of the distance from the end of a word's preview to the target.
fn miss(dive: Dive, layout: Layout, word: Str, target: Point) -> Int {
  swim.end_of(dive.preview(word, layout), dive.pose()).at.squared_distance(target)
}
