// The dives that this tab has saved. Each tab has its own, so two can't overwrite each other's
// words. It keeps one for each canyon, so that following a link doesn't either.
import storage
import ./canyon { CanyonNumber, canyon_of_the_day }
import ./rival { Rival }
import ./saved_dive { SavedDive, SavedDives }
import ./vocabulary

// How many times this page has found the dives changed by another page in the tab.
pub var outside_changes = 0

live stored =
  storage.slot("dives", SavedDives {}, area: :session, on.outside_change: @outside_changes += 1)

// Only old saves have this key. It's read to upgrade them, and is never written.
live old_latest = storage.slot<SavedDive?>("dive", none, area: :session)

pub live all = @stored.value.upgraded(@old_latest.value)

// The dive that an address opens, whether or not it asks for a canyon.
pub fn opening(asked: CanyonNumber?) -> SavedDive {
  if asked is some(number) { return @all.in_canyon(number) }
  @all.opening(canyon_of_the_day(Clock.now()), vocabulary.words)
}

// Whether the tab is still racing this dive, whose words then mustn't be shown.
pub fn is_racing(kept: Rival) -> Bool {
  @all.in_canyon(kept.dive.canyon.number).hides(kept.saved().words, vocabulary.words)
}

pub fn keep(saved: SavedDive) { change(it => it.keep(saved)) }

pub fn give_up(number: CanyonNumber) { change(it => _ = it.by_canyon.swap_remove(number)) }

fn change(make_change: pure fn(edit SavedDives)) {
  earlier = @old_latest.value
  @stored.change(it => {
    it = it.upgraded(earlier)
    make_change(edit it)
  })
}
