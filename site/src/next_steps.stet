// The buttons beside the ribbon.
import browser
import icons { Icon }
import widgets/dialog
import widgets/toasts
import ./canyon { CanyonNumber, canyon_count }
import ./challenge
import ./copier { Copier }
import ./dive { Dive }
import ./game
import ./logbook_dialog
import ./race
import ./rival { Rival }

pub view NextSteps() {
  <div>
    if not game.dive.is_finished() {
      <button class="primary whole-row" on.click={game.keep_swimming()}>"Keep swimming"</button>
    }
    <button
      class.primary={game.dive.is_finished()}
      on.click={if await may_leave() { game.leave_for(Random.below(canyon_count) + 1) }}
    >
      <Icon name={icons.shuffle}/>"New canyon"
    </button>
    <button on.click={if await may_leave() { game.dive_again() }}>
      <Icon name={icons.rotate_ccw}/>"Dive again"
    </button>
    <Sharing dive={game.dive} hints={game.hints_taken}/>
    if game.opponent is not none {
      <button class="ghost whole-row" on.click={game.stop_racing()}>"Stop racing"</button>
    }
  </div>
}

pub view KeptSteps(kept: Rival) {
  <div>
    <button class="primary" on.click={logbook_dialog.close()}>"Back to your dive"</button>
    <button on.click={race.start(kept)}><Icon name={icons.flag}/>"Race"</button>
    <Sharing dive={kept.dive} hints={kept.hints}/>
  </div>
}

view Sharing(dive: Dive, hints: Size) {
  number = dive.canyon.number

  <button on.click={await save_picture(number)}><Icon name={icons.download}/>"Save picture"</button>
  <button on.click={await copy_link("?canyon={number}", "dives in the same canyon")}>
    <Icon name={icons.link}/>"Copy canyon link"
  </button>
  if dive.is_finished() {
    <button
      class="whole-row"
      on.click={
        await copy_link(
          "?canyon={number}#challenge={challenge.code_of(dive, hints)}",
          "races your ghost",
        )
      }
    >
      <Icon name={icons.ghost}/>"Copy challenge link"
    </button>
  }
}

fn may_leave() -> Bool {
  if game.dive.is_finished() { return true }
  detail = "Its words and its ribbon will be lost."
  await dialog.confirm("Leave this dive?", detail: detail, accept: "Leave")
}

fn save_picture(number: CanyonNumber) {
  name = "canyon-{number}.png"
  match await document.element("canvas#poster").blob("image/png") {
    some(png) => Files.download(File([png], name))
    none => toasts.show("This browser couldn't make the picture.", kind: :error)
  }
}

fn copy_link(ending: Str, effect: Str) {
  link = "{window.location.origin}{window.location.pathname}{ending}"
  if await Copier.write(link) is :copied {
    toasts.show("Copied. Whoever opens it {effect}.", kind: :success)
  } else {
    toasts.show("This browser wouldn't copy it. The link is {link}", kind: :error, duration: 0s)
  }
}
