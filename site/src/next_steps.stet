// The buttons beside the ribbon.
import browser
import icons { Icon }
import widgets/dialog
import widgets/toasts
import ./address
import ./canyon { CanyonNumber, canyon_count }
import ./challenge
import ./copier { Copier }
import ./current
import ./dive { Dive }
import ./game
import ./race
import ./rival { Rival }
import ./screen

pub view NextSteps() {
  <div>
    if not current.dive.is_finished() {
      <button class="primary whole-row" on.click={screen.close_ribbon()}>"Keep swimming"</button>
    }
    <button
      class.primary={current.dive.is_finished()}
      on.click={if await may_leave() { game.leave_for(Random.below(canyon_count) + 1) }}
    >
      <Icon name={icons.shuffle}/>"New canyon"
    </button>
    <button on.click={if await may_leave() { game.dive_again() }}>
      <Icon name={icons.rotate_ccw}/>"Dive again"
    </button>
    <Sharing dive={current.dive} hints={current.hints}/>
    if current.rival is not none {
      <button class="ghost whole-row" on.click={game.stop_racing()}>"Stop racing"</button>
    }
  </div>
}

pub view KeptSteps(kept: Rival) {
  <div>
    <button class="primary" on.click={screen.back_to_dive()}>"Back to your dive"</button>
    <button on.click={race.start(kept)}><Icon name={icons.flag}/>"Race"</button>
    <Sharing dive={kept.dive} hints={kept.hints}/>
  </div>
}

table LinkKind | button_id: Literal | once_copied: Str {
  canyon       | "copy-canyon"      | "Copied. Whoever opens it dives in the same canyon."
  challenge    | "copy-challenge"   | "Copied. Whoever opens it races your ghost."
}

fn link_to(kind: LinkKind, dive: Dive, hints: Size) -> Text {
  address.shareable(match kind {
    :canyon => address.of_canyon(dive.canyon.number)
    :challenge => address.of_challenge(dive.canyon.number, challenge.code_of(dive, hints))
  })
}

// A link that the browser wouldn't copy.
data Uncopied { kind: LinkKind, link: Text }

// The buttons start over for each ribbon, so that a notice doesn't stay on for another.
view Sharing(dive: Dive, hints: Size) {
  <SharingButtons key={challenge.code_of(dive, hints)} dive={dive} hints={hints}/>
}

view SharingButtons(dive: Dive, hints: Size) {
  var uncopied: Uncopied? = none

  fn copy_link(kind: LinkKind) {
    link = link_to(kind, dive, hints)
    if await Copier.write(link) is :copied {
      @uncopied = none
      toasts.show(kind.once_copied, kind: :success)
    } else {
      @uncopied = Uncopied { kind, link }

      // The focus comes second, or it would scroll the other buttons off a phone's screen.
      Window.scroll_into_view("uncopied")
      Window.focus("uncopied-link")
    }
  }

  <button on.click={await save_picture(dive.canyon.number)}>
    <Icon name={icons.download}/>"Save picture"
  </button>
  <button id={LinkKind.canyon.button_id} on.click={await copy_link(:canyon)}>
    <Icon name={icons.link}/>"Copy canyon link"
  </button>
  if dive.is_finished() {
    <button
      id={LinkKind.challenge.button_id}
      class="whole-row"
      on.click={await copy_link(:challenge)}
    >
      <Icon name={icons.ghost}/>"Copy challenge link"
    </button>
  }
  if @uncopied is some(shown) {
    <UncopiedNotice
      link={shown.link}
      on.dismiss={
        Window.focus(shown.kind.button_id)
        @uncopied = none
      }
    />
  }
}

view UncopiedNotice(link: Str, on.dismiss) {
  <aside id="uncopied" class="whole-row" on.keydown.escape={on.dismiss()}>
    <p role="alert">"This browser wouldn't copy it. You can copy the link from here."</p>
    <textarea
      id="uncopied-link"
      aria-label="The link"
      readonly
      rows="4"
      value={link}
      on.focus={document.element("textarea#uncopied-link").select()}
    ></textarea>
    <button on.click={on.dismiss()}>"Dismiss"</button>
  </aside>
}

fn may_leave() -> Bool {
  if current.dive.is_finished() { return true }
  detail = "Its words and its ribbon will be lost."
  await dialog.confirm("Leave this dive?", detail: detail, accept: "Leave")
}

fn save_picture(number: CanyonNumber) {
  name = "canyon-{number}.png"
  match await document.element("canvas#poster").blob("image/png") {
    some(png) => Files.download(File([png], name))
    none => toasts.show("This browser couldn't make the picture.", kind: :error)
  }
}
