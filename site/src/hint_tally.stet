// How many hints a dive has taken. One that's been seen can't be unseen, so none is given back.
import ./dive { Dive }

// `turns` has the count of words at each hint. `abandoned` counts the hints that came after a word
// which has since been taken back.
pub data HintTally { turns: Set<Int> = Set(), abandoned: Size = 0 }

// All of these go into the dive's score, even if it ends with fewer words.
pub fn HintTally.hints(self) -> Int { @turns.size + @abandoned }

// Asking again on the same turn doesn't count as another hint.
pub fn HintTally.add(edit self, dive: Dive) {
  claim @hints() == old @hints() + (if (old @turns).has(dive.strokes.size) { 0 } else { 1 })
  claim @turns.has(dive.strokes.size)

  @turns.add(dive.strokes.size)
}

// Call this once the dive has lost a word. The turn after that word may next be played from another
// place, so a hint there will be a new one.
pub fn HintTally.step_back(edit self, dive: Dive) {
  claim @hints() == old @hints()
  claim every turn: Int {
    @turns.has(turn) == ((old @turns).has(turn) and turn != dive.strokes.size + 1)
  }

  if @turns.swap_remove(dive.strokes.size + 1) { @abandoned += 1 }
}
