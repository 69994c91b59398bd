import ./canyon { Point }
import ./dive { Dive }
import ./keyboard { Layout }
import ./swim

// The unused word whose previewed path ends nearest the food. A tie goes to the earlier word.
pub fn best_word(dive: Dive, layout: Layout, vocabulary: [Text]) -> Text? {
  claim (result is none) == (dive.is_finished() or vocabulary.all(word => dive.has_used(word)))
  claim if result is some(hint) and dive.food() is some(food) {
    every word in vocabulary {
      dive.has_used(word) or miss(dive, layout, hint, food.at) <= miss(dive, layout, word, food.at)
    }
  }

  // Nobody is offered a word that would then be refused.
  claim if result is some(hint) { dive.refusal(hint, vocabulary) is none }

  target = (try dive.food()).at
  vocabulary
    .filter(word => not dive.has_used(word))
    .min_by(word => miss(dive, layout, word, target))
}

// The square of the distance from the end of a word's preview to the target.
fn miss(dive: Dive, layout: Layout, word: Str, target: Point) -> Int {
  swim.end_of(dive.preview(word, layout), dive.pose()).at.squared_distance(target)
}
