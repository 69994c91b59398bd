// The buttons beside the ribbon.
import browser
import icons { Icon }
import widgets/dialog
import widgets/toasts
import ./address
import ./canyon { CanyonNumber, canyon_count }
import ./challenge
import ./copier { Copier }
import ./current
import ./dive { Dive }
import ./game
import ./race
import ./rival { Rival }
import ./screen

pub view NextSteps() {
  <div>
    if not current.dive.is_finished() {
      <button class="primary whole-row" on.click={screen.close_ribbon()}>"Keep swimming"</button>
    }
    <button
      class.primary={current.dive.is_finished()}
      on.click={if await may_leave() { game.leave_for(Random.below(canyon_count) + 1) }}
    >
      <Icon name={icons.shuffle}/>"New canyon"
    </button>
    <button on.click={if await may_leave() { game.dive_again() }}>
      <Icon name={icons.rotate_ccw}/>"Dive again"
    </button>
    <Sharing
      key={challenge.code_of(current.dive, current.hints)}
      dive={current.dive}
      hints={current.hints}
    />
    if current.rival is not none {
      <button class="ghost whole-row" on.click={game.stop_racing()}>"Stop racing"</button>
    }
  </div>
}

pub view KeptSteps(kept: Rival) {
  <div>
    <button class="primary" on.click={screen.back_to_dive()}>"Back to your dive"</button>
    <button on.click={race.start(kept)}><Icon name={icons.flag}/>"Race"</button>
    <Sharing key={challenge.code_of(kept.dive, kept.hints)} dive={kept.dive} hints={kept.hints}/>
  </div>
}

// A link that the browser wouldn't copy, and the id of the button that offered it.
data Uncopied { link: Text, button: Text }

// Give this the dive's code as its key, so that a notice doesn't stay on for another ribbon.
view Sharing(dive: Dive, hints: Size) {
  var uncopied: Uncopied? = none

  fn copy_link(button: Str, to: Href, effect: Str) {
    link = address.shareable(to)
    if await Copier.write(link) is :copied {
      @uncopied = none
      toasts.show("Copied. Whoever opens it {effect}.", kind: :success)
    } else {
      @uncopied = Uncopied { link, button }

      // The focus comes second, or it would scroll the other buttons off a phone's screen.
      Window.scroll_into_view("uncopied")
      Window.focus("uncopied-link")
    }
  }

  number = dive.canyon.number

  <button on.click={await save_picture(number)}><Icon name={icons.download}/>"Save picture"</button>
  <button
    id="copy-canyon"
    on.click={await copy_link("copy-canyon", address.of_canyon(number), "dives in the same canyon")}
  >
    <Icon name={icons.link}/>"Copy canyon link"
  </button>
  if dive.is_finished() {
    <button
      id="copy-challenge"
      class="whole-row"
      on.click={
        await copy_link(
          "copy-challenge",
          address.of_challenge(number, challenge.code_of(dive, hints)),
          "races your ghost",
        )
      }
    >
      <Icon name={icons.ghost}/>"Copy challenge link"
    </button>
  }
  if @uncopied is some(shown) {
    <UncopiedNotice
      link={shown.link}
      on.dismiss={
        Window.focus(shown.button)
        @uncopied = none
      }
    />
  }
}

view UncopiedNotice(link: Str, on.dismiss) {
  <aside id="uncopied" class="whole-row" on.keydown.escape={on.dismiss()}>
    <p role="alert">"This browser wouldn't copy it. You can copy the link from here."</p>
    <textarea
      id="uncopied-link"
      aria-label="The link"
      readonly
      rows="4"
      value={link}
      on.focus={document.element("textarea#uncopied-link").select()}
    ></textarea>
    <button on.click={on.dismiss()}>"Dismiss"</button>
  </aside>
}

fn may_leave() -> Bool {
  if current.dive.is_finished() { return true }
  detail = "Its words and its ribbon will be lost."
  await dialog.confirm("Leave this dive?", detail: detail, accept: "Leave")
}

fn save_picture(number: CanyonNumber) {
  name = "canyon-{number}.png"
  match await document.element("canvas#poster").blob("image/png") {
    some(png) => Files.download(File([png], name))
    none => toasts.show("This browser couldn't make the picture.", kind: :error)
  }
}
