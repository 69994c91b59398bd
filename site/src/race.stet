// How a race begins.
import router
import widgets/dialog
import widgets/toasts
import ./challenge
import ./game
import ./logbook { SavedDive }
import ./rival { Rival }
import ./vocabulary

pub action start(rival: Rival) {
  restart if running

  number = rival.dive.canyon.number
  saved = game.saved_in(number)
  if saved.rival == rival.saved() {
    router.replace("?canyon={number}")
    game.arrive()
  } else if await may_replace(saved) {
    game.begin(SavedDive { canyon: number, rival: rival.saved() })
  }
}

fn may_replace(saved: SavedDive) -> Bool {
  if saved.words.is_empty() or saved.replay(vocabulary.words).is_finished() { return true }
  words = saved.words.size.with_noun("word", "words")
  await dialog.confirm(
    "Leave your dive to race?",
    detail: "Your dive in canyon {saved.canyon} has {words}, which will be lost.",
    accept: "Start the race",
    decline: "Keep my dive",
  )
}

// A challenge that's pasted into its own canyon's tab changes the address, and loads nothing.
task take_challenge {
  restart on router.fragment()

  fragment = router.fragment()
  (name, code) = fragment.cut('=')
  if name != "challenge" { return }
  found = challenger(code)

  // Left in the address, it would be asked about again, or undo Stop racing, at each reload.
  router.replace("?canyon={game.dive.canyon.number}")
  match found {
    some(rival) => start(rival)
    none => toasts.show("This challenge can't be read.", kind: :error, duration: 10s)
  }
}

fn challenger(code: Str?) -> Rival? {
  challenge.rival_in(try code, try game.asked_canyon(), vocabulary.words)
}
