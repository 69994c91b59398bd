// Which screen is showing, and the ways from one to another.
import router
import ./address
import ./canyon { CanyonNumber }
import ./current
import ./playheads
import ./records
import ./rival { Rival }
import ./tab_dives

// The logbook's list is a dialog, behind which the dive's canyon or its ribbon stays drawn.
pub type Screen = steering | ribbon | logbook(Backdrop) | kept_ribbon(Rival)
pub type Backdrop = canyon | ribbon

// The logbook and its ribbons are in the address, so that Back closes them. The dive's own ribbon
// isn't.
var is_ribbon_open = opens_on_ribbon()

pub live showing: Screen = match address.fragment {
  :kept_ribbon(number) if ribbon_on_offer(number) is some(kept) => :kept_ribbon(kept)
  :kept_ribbon(_) | :logbook => :logbook(if @is_ribbon_open { :ribbon } else { :canyon })
  :nothing | :challenge(_) => if @is_ribbon_open { :ribbon } else { :steering }
}

fn ribbon_on_offer(number: CanyonNumber) -> Rival? {
  kept = try records.kept_dive(number)
  if tab_dives.is_racing(kept) { none } else { kept }
}

fn opens_on_ribbon() -> Bool { current.dive.is_finished() }

// Shows what a link to the dive's canyon would open on.
pub fn open_as_link() { @is_ribbon_open = opens_on_ribbon() }

pub fn open_ribbon() { @is_ribbon_open = true }
pub fn close_ribbon() { @is_ribbon_open = false }

task end_dive {
  run while current.dive.is_finished() and not playheads.is_anyone_swimming

  // This leaves time to see the last catch.
  await sleep(1s)
  open_ribbon()
}

// Opening the logbook adds a step to the browser's history, and a kept ribbon takes that step's
// place. The logbook can be opened from a kept ribbon too, so those steps can pile up, and there
// are two ways back. Close undoes one step, as the browser's Back does. Back to your dive has to
// get past them all.

// Whether the history's step before this one is known to be the player's own dive.
var is_dive_one_step_back = false

// Back, Forward or a pasted address can lead to any step, and the page can't see what's before it.
task forget_previous_step {
  run while router.arrival == :back_forward

  @is_dive_one_step_back = false
}

pub fn open_logbook() {
  @is_dive_one_step_back = @showing is :steering | :ribbon
  router.step(address.of_logbook())
}

pub fn open_kept_ribbon(number: CanyonNumber) { router.replace(address.of_kept_ribbon(number)) }

pub fn close_logbook() { router.return_to(address.query_only()) }

// Stepping back is better when it's sure to reach the dive, since it leaves no extra step for the
// browser's Back.
pub fn back_to_dive() {
  if @is_dive_one_step_back { close_logbook() } else { router.replace(address.without_fragment()) }
}
