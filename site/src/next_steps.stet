// The buttons beside the ribbon.
import browser
import icons { Icon }
import widgets/dialog
import widgets/toasts
import ./canyon { canyon_count }
import ./challenge
import ./game

pub view NextSteps() {
  <div>
    if not game.dive.is_finished() {
      <button class="primary whole-row" on.click={game.keep_swimming()}>"Keep swimming"</button>
    }
    <button
      class.primary={game.dive.is_finished()}
      on.click={if await may_leave() { game.leave_for(Random.below(canyon_count) + 1) }}
    >
      <Icon name={icons.shuffle}/>"New canyon"
    </button>
    <button on.click={if await may_leave() { game.dive_again() }}>
      <Icon name={icons.rotate_ccw}/>"Dive again"
    </button>
    <button on.click={await save_picture()}><Icon name={icons.download}/>"Save picture"</button>
    <button on.click={await copy_link("", "dives in the same canyon")}>
      <Icon name={icons.link}/>"Copy canyon link"
    </button>
    if game.dive.is_finished() {
      <button class="whole-row" on.click={await copy_challenge()}>
        <Icon name={icons.ghost}/>"Copy challenge link"
      </button>
    }
    if game.opponent is not none {
      <button class="ghost whole-row" on.click={game.stop_racing()}>"Stop racing"</button>
    }
  </div>
}

fn may_leave() -> Bool {
  if game.dive.is_finished() { return true }
  detail = "Its words and its ribbon will be lost."
  await dialog.confirm("Leave this dive?", detail: detail, accept: "Leave")
}

fn save_picture() {
  name = "canyon-{game.dive.canyon.number}.png"
  match await document.element("canvas#poster").blob("image/png") {
    some(png) => Files.download(File([png], name))
    none => toasts.show("This browser couldn't make the picture.", kind: :error)
  }
}

fn copy_challenge() {
  code = challenge.code_of(game.dive, game.hints_taken)
  await copy_link("#challenge={code}", "races your ghost")
}

fn copy_link(fragment: Str, effect: Str) {
  page = "{window.location.origin}{window.location.pathname}"
  link = "{page}?canyon={game.dive.canyon.number}{fragment}"
  if await Clipboard.write(link) {
    toasts.show("Copied. Whoever opens it {effect}.", kind: :success)
  } else {
    toasts.show("This browser wouldn't copy it. The link is {link}", kind: :error, duration: 0s)
  }
}
