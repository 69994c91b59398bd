// The moves that a player makes, and the changes that come by themselves. Each keeps the dive, the
// draft, the playheads and the screen in step. The state itself is in their files.
import router
import ./address
import ./canyon { CanyonNumber }
import ./current
import ./draft
import ./hint
import ./keyboard { Layout }
import ./playheads
import ./records
import ./saved_dive { SavedDive }
import ./screen
import ./settings
import ./sound
import ./tab_dives
import ./vocabulary

fn load_dive(saved: SavedDive) {
  current.load(saved)
  playheads.skip_to_end()
  sound.silence_catches_so_far()
  screen.close_ribbon()
  draft.set("")
}

// Back can restore the page as it was left, though a later page has gone on with the same dive.
task catch_up {
  run while tab_dives.outside_changes > 0
  restart on tab_dives.outside_changes

  saved = tab_dives.all.by_canyon.get(current.dive.canyon.number) else return
  if saved != current.as_saved() { load_dive(saved) }
}

// This takes the place of the tab's dive in that canyon, and leaves the others alone.
pub fn begin(fresh: SavedDive) {
  load_dive(fresh)
  current.save()
  router.replace(address.of_canyon(fresh.canyon))
}

pub fn dive_again() {
  begin(SavedDive { canyon: current.dive.canyon.number, rival: current.rival?.saved() })
}

// This gives up the dive that's under way, and its rival.
pub fn leave_for(number: CanyonNumber) {
  tab_dives.give_up(current.dive.canyon.number)
  begin(SavedDive { canyon: number })
}

pub fn stop_racing() {
  current.drop_rival()
  playheads.place_ghost()
}

// Back and the logbook's links change the address without loading the page again.
task follow_address {
  restart on address.asked_canyon

  saved = tab_dives.opening(address.asked_canyon)
  if saved.canyon == current.dive.canyon.number { return }
  load_dive(saved)
  screen.open_as_link()
}

// A swim waits while the ribbon or the logbook hides it, so that each flap is seen.
task swim_along {
  run while playheads.is_anyone_swimming and screen.showing is :steering

  var last_frame = await Window.next_frame()
  loop {
    now = await Window.next_frame()
    playheads.advance(now - last_frame)
    last_frame = now
  }
}

// Any swim under way is finished at once, so that no flap is ever seen on the wrong side.
pub fn choose_layout(chosen: Layout) {
  settings.set_layout(chosen)
  playheads.skip_to_end()
}

// The hint is put in the field, where it's previewed, and the player may still choose another.
pub fn take_hint() {
  draft.set(hint.best_word(current.dive, settings.layout, vocabulary.words) else return)
  current.count_hint()
}

// A word can be played while others are still being swum, and takes its turn after them.
pub fn play_draft() {
  if draft.text.is_empty() { return }
  current.play(draft.text, settings.layout) catch _ {
    draft.refuse()
    return
  }

  draft.set("")
  if current.dive.is_finished() { records.enter(current.dive, current.hints) }
}

pub fn take_back() {
  draft.set(current.take_back() else return)
  playheads.cut_back()
  sound.silence_catches_so_far()
}
