// The line under the field, which says what the typed letters would do.
import ./dive { Dive }
import ./food { Food }
import ./keyboard { Layout }
import ./swim { Pose }
import ./vocabulary

pub fn about(dive: Dive, layout: Layout, draft: Str) -> Text {
  food = dive.food() else return "That's the last of the food."
  if draft.is_empty() { return directions(dive.pose(), food) }

  word = draft.upper_ascii()
  if dive.has_used(draft) { return "You've already used {word} in this dive." }
  if not vocabulary.words.has(draft) { return suggestions(word, completions(dive, draft)) }
  if dive.would_catch(draft, layout) { return "{word} catches the {food.prey.label}!" }

  end = swim.end_of(dive.preview(draft, layout), dive.pose())
  "{word} ends {end.at.distance(food.at).to_fixed(0)} m from the {food.prey.label}."
}

// The unused words that begin with the typed letters.
pub fn completions(dive: Dive, draft: Str) -> List<Text> {
  vocabulary.starting_with(draft).filter(word => not dive.has_used(word))
}

fn suggestions(start: Str, words: [Text]) -> Text {
  if words.is_empty() { return "The octopus doesn't know {start}. Try another word." }
  shortest = words.sorted_by(word => word.size)[..min(words.size, 3)]
  "Keep going: {shortest.join(", ").upper_ascii()}…"
}

// These name a hand, since the octopus's left isn't the screen's once it has turned around.
fn directions(pose: Pose, food: Food) -> Text {
  bearing = F64(food.at.x - pose.at.x).atan2(F64(food.at.y - pose.at.y)) / swim.radians(1)
  turn = (bearing - F64(pose.heading) + 180.0).floor_mod(360.0) - 180.0
  hand = if turn < 0.0 { "left" } else { "right" }
  place = "The {food.prey.label} is {pose.at.distance(food.at).to_fixed(0)} m"
  if turn.abs() < 15.0 { return "{place} ahead. Alternate your hands." }
  if turn.abs() < 110.0 { return "{place} away. Favor your {hand} hand." }
  "{place} behind. Spin with your {hand} hand."
}
