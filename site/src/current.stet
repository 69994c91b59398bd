// The dive that's under way, with its hints and its rival. Each change to them is saved at once.
import ./address
import ./dive { Dive }
import ./hint_tally { HintTally }
import ./keyboard { Layout }
import ./rival { Rival }
import ./saved_dive { SavedDive }
import ./tab_dives
import ./vocabulary

data Attempt { dive: Dive, tally: HintTally, rival: Rival? }

var attempt = resume(tab_dives.opening(address.asked_canyon))

pub live dive = @attempt.dive
pub live hints = @attempt.tally.hints()
pub live rival = @attempt.rival
pub live outcome = @rival?.outcome(@dive, @hints)

fn resume(saved: SavedDive) -> Attempt {
  Attempt { dive: saved.replay(vocabulary.words), tally: saved.tally(), rival: rival_of(saved) }
}

fn rival_of(saved: SavedDive) -> Rival? {
  Rival.from_saved(try saved.rival, saved.canyon, vocabulary.words)
}

pub fn load(saved: SavedDive) { @attempt = resume(saved) }

pub fn as_saved() -> SavedDive { SavedDive.from(@dive, @attempt.tally, @rival?.saved()) }

pub fn save() { tab_dives.keep(as_saved()) }

// Fails if the word is refused.
pub fn play(word: Str, layout: Layout) {
  @attempt.dive.play(word, layout, vocabulary.words)
  save()
}

pub fn count_hint() {
  @attempt.tally.add(@dive)
  save()
}

// Returns the word, or none if there's none that can be taken back.
pub fn take_back() -> Text? {
  word = try @attempt.dive.take_back()
  @attempt.tally.step_back(@dive)
  save()
  word
}

pub fn drop_rival() {
  @attempt.rival = none
  save()
}
