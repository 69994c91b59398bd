// How much of the dive the picture has shown so far, for the octopus and for the ghost.
import ./current
import ./ghost
import ./playback { Playhead }

pub live flaps = playback.all_flaps(current.dive)
pub live ghost_flaps = current.rival.map(rival => playback.all_flaps(rival.dive)) else []

var own_playhead = at_rest()
var ghost_playhead = ghost_beside(@own_playhead)

pub live flaps_done = @own_playhead.flaps_done
pub live swimmer = playback.swimmer(@flaps, @own_playhead)
pub live meal = playback.meal(current.dive, @flaps_done)
pub live is_swimming = @flaps_done < @flaps.size

pub live ghost_flaps_done = @ghost_playhead.flaps_done
pub live ghost_swimmer = playback.swimmer(@ghost_flaps, @ghost_playhead)
pub live is_anyone_swimming = @is_swimming or @ghost_playhead != ghost_beside(@own_playhead)

// Where the playhead is once every word has been swum.
fn at_rest() -> Playhead { Playhead(@flaps.size) }

// Where the ghost's playhead belongs when the player's is at `own`.
fn ghost_beside(own: Playhead) -> Playhead {
  current.rival.map(rival => ghost.pace(current.dive, own, rival.dive)) else Playhead(0)
}

pub fn advance(milliseconds: F64) {
  @own_playhead.advance(milliseconds, @flaps.size)
  @ghost_playhead.follow(ghost_beside(@own_playhead))
}

pub fn skip_to_end() {
  @own_playhead = at_rest()
  place_ghost()
}

pub fn place_ghost() { @ghost_playhead = ghost_beside(@own_playhead) }

// Call this once the dive has lost a word. Only that word's flaps are cut, so the words before it
// go on being swum.
pub fn cut_back() {
  @own_playhead.cut_back(at_rest().flaps_done)
  @ghost_playhead.cut_back(ghost_beside(at_rest()).flaps_done)
}
