// How a race begins.
import router
import widgets/dialog
import widgets/toasts
import ./address
import ./challenge
import ./current
import ./game
import ./rival { Rival }
import ./saved_dive { SavedDive }
import ./screen
import ./tab_dives
import ./vocabulary

// If the tab's race against this rival is over, Race starts the rematch, and a link shows the
// result.
pub action start(rival: Rival, is_from_link: Bool = false) {
  restart if running

  number = rival.dive.canyon.number
  saved = tab_dives.all.in_canyon(number)
  if saved.rival == rival.saved() and (is_from_link or not is_over(saved)) {
    router.replace(address.of_canyon(number))
    screen.open_as_link()
  } else if await may_replace(saved) {
    game.begin(SavedDive { canyon: number, rival: rival.saved() })
  }
}

fn is_over(saved: SavedDive) -> Bool { saved.replay(vocabulary.words).is_finished() }

fn may_replace(saved: SavedDive) -> Bool {
  if saved.words.is_empty() or is_over(saved) { return true }
  words = saved.words.size.with_noun("word", "words")
  await dialog.confirm(
    "Leave your dive to race?",
    detail: "Your dive in canyon {saved.canyon} has {words}, which will be lost.",
    accept: "Start the race",
    decline: "Keep my dive",
  )
}

// A challenge that's pasted into its own canyon's tab changes the address, and loads nothing.
task take_challenge {
  restart on address.fragment

  :challenge(code) = address.fragment else return
  found = challenger(code)

  // Left in the address, it would be asked about again, or undo Stop racing, at each reload.
  router.replace(address.of_canyon(current.dive.canyon.number))
  match found {
    some(rival) => start(rival, is_from_link: true)
    none => toasts.show("This challenge can't be read.", kind: :error, duration: 10s)
  }
}

fn challenger(code: Str) -> Rival? {
  challenge.rival_in(code, try address.asked_canyon, vocabulary.words)
}
