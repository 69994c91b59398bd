// What the page's addresses mean. No other file reads or writes their parts.
//
//     ?canyon=7                  that canyon, or with no number the day's
//     #logbook                   the logbook's list
//     #logbook=7                 the ribbon of the dive that's kept for canyon 7
//     ?canyon=7#challenge=CODE   a race against the dive in that code
import browser
import router
import ./canyon { CanyonNumber }

pub type Fragment = nothing | logbook | kept_ribbon(CanyonNumber) | challenge(Text)

pub live asked_canyon = canyon_number(router.query("canyon"))
pub live fragment = read_fragment(router.fragment())

fn canyon_number(text: Str?) -> CanyonNumber? { CanyonNumber.of(try text?.to_int()) }

fn read_fragment(text: Str) -> Fragment {
  (name, detail) = text.cut('=')
  match name {
    "logbook" => if canyon_number(detail) is some(number) { :kept_ribbon(number) } else { :logbook }
    "challenge" => :challenge(detail else "")
    else => :nothing
  }
}

pub fn of_canyon(number: CanyonNumber) -> Href { "?canyon={number}" }
pub fn of_logbook() -> Href { "#logbook" }
pub fn of_kept_ribbon(number: CanyonNumber) -> Href { "#logbook={number}" }

pub fn of_challenge(number: CanyonNumber, code: Str) -> Href { "?canyon={number}#challenge={code}" }

// The present query and nothing more, which is a bare "?" if there's none.
pub fn query_only() -> Href { router.with_current_query("?") }

// This leaves no bare "?" on an address with no number, unless its path is an odd one such as //.
pub fn without_fragment() -> Href { Href.on_this_site(router.url.cut('#').0) else query_only() }

// The whole link, for someone else to open.
pub fn shareable(to: Href) -> Text { "{window.location.origin}{window.location.pathname}{to}" }
