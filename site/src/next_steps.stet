// The buttons beside the ribbon.
import browser
import icons { Icon }
import widgets/dialog
import widgets/toasts
import ./canyon { CanyonNumber, canyon_count }
import ./game

pub view NextSteps() {
  <div>
    if not game.dive.is_finished() {
      <button class="primary resume" on.click={game.keep_swimming()}>"Keep swimming"</button>
    }
    <button
      class.primary={game.dive.is_finished()}
      on.click={dive_into(Random.below(canyon_count) + 1)}
    >
      <Icon name={icons.shuffle}/>"New canyon"
    </button>
    <button on.click={dive_into(game.dive.canyon.number)}>
      <Icon name={icons.rotate_ccw}/>"Dive again"
    </button>
    <button on.click={await save_picture()}><Icon name={icons.download}/>"Save picture"</button>
    <button on.click={await copy_link()}><Icon name={icons.link}/>"Copy canyon link"</button>
  </div>
}

action dive_into(number: CanyonNumber) {
  skip if running

  if not game.dive.is_finished() {
    detail = "Its words and its ribbon will be lost."
    if not await dialog.confirm("Leave this dive?", detail: detail, accept: "Leave") { return }
  }

  game.start_dive(number)
}

fn save_picture() {
  name = "canyon-{game.dive.canyon.number}.png"
  match await document.element("canvas#poster").blob("image/png") {
    some(png) => Files.download(File([png], name))
    none => toasts.show("This browser couldn't make the picture.", kind: :error)
  }
}

fn copy_link() {
  link = "{window.location.origin}{window.location.pathname}?canyon={game.dive.canyon.number}"
  if await Clipboard.write(link) {
    toasts.show("Copied. Whoever opens it dives in the same canyon.", kind: :success)
  } else {
    toasts.show("This browser wouldn't copy it. The link is {link}", kind: :error, duration: 0s)
  }
}
