import random
import test_tabs { BrowserTab, css, in_row, wait }
import ./helpers {
  Standing, best_dive, challenge_link, eighth_canyon_dive, enter, finish, logbook_rows, mixed_dive,
  open_canyon, open_link, own_gauges, poster_caption, rival_gauge, shrink_for_speed, standing,
  swim_words, text_of, whole_dive,
}

with test_tabs

// The test's clock is on March 1, 2027.
const todays_row = "Canyon 60 Today None yet"

// A new tab in canyon 8, in a browser whose record for canyon 7 was set in one that's been closed.
fn open_with_record() -> BrowserTab {
  first = open_canyon()
  finish(first, whole_dive)
  first.close()
  open_link("/?canyon=8")
}

test "the logbook opens before the first word, keeps the keys, and closes in each usual way" {
  set_time_limit(120s)
  tab = open_canyon()
  tab.click("Logbook")
  expect logbook_rows(tab) == [todays_row]
  for key in ["a", "?"] { tab.press(key) }
  match each("button", "escape", "back") {
    "button" => tab.click("Close")
    "escape" => tab.press("escape")
    else => tab.back()
  }

  expect logbook_rows(tab) == [] and tab.address() == "/?canyon=7" and tab.value("Your word") == ""
}

test "an address for a ribbon that isn't kept shows the list, which closes onto the dive" {
  set_time_limit(120s)
  tab = open_link(each("/?canyon=7#logbook=9", "/?canyon=7#logbook=deep"))
  expect logbook_rows(tab) == [todays_row]
  tab.click("Close")
  expect logbook_rows(tab) == [] and tab.address() == "/?canyon=7"
  expect standing(tab) == Standing { canyon: 7, words: 0 }
}

test "a swim waits while the logbook is open" {
  set_time_limit(120s)
  tab = open_canyon()
  enter(tab, "island")
  tab.click("Logbook")
  wait(3s)
  tab.click("Close")
  expect text_of(tab, ".flapping") == "i"
}

test "Race leaves the dive in another canyon alone, and beating the rival doesn't change it" {
  set_time_limit(180s)
  tab = open_with_record()
  enter(tab, "water")
  tab.click("Logbook")
  expect logbook_rows(tab) == [todays_row, "Canyon 7 13 words Race See ribbon"]
  tab.click("Race")
  expect tab.address() == "/?canyon=7" and rival_gauge(tab) == ["13", "0 m", "0 of 8"]
  finish(tab, best_dive)
  expect text_of(tab, ".outcome h2") == "You win, 8 to 13"
  tab.click("Dive again")
  expect rival_gauge(tab)[0] == "13"

  // The kept dive is now another rival.
  tab.click("Logbook")
  expect logbook_rows(tab)[1] == "Canyon 7 8 words Race See ribbon"
  tab.click("See ribbon")
  expect tab.texts(css(".word")).join(" ") == best_dive
  tab.click("Race")
  expect rival_gauge(tab)[0] == "8"
  tab.visit("/?canyon=8")
  expect standing(tab) == Standing { canyon: 8, words: 1 }
}

test "Race asks about the dive in its own canyon, unless that's the same race" {
  set_time_limit(180s)
  tab = open_with_record()
  tab.visit("/?canyon=7")
  enter(tab, "water")
  tab.visit("/?canyon=8")
  for button in ["Logbook", "Race", "Keep my dive", "Canyon 7"] { tab.click(button) }
  expect standing(tab) == Standing { canyon: 7, words: 1 }
  for button in ["Logbook", "Race", "Start the race"] { tab.click(button) }
  expect text_of(tab, "#words") == "0"

  for key in ["t", "o", "enter"] { tab.press(key) }
  for button in ["Ribbon", "Logbook", "Race"] { tab.click(button) }
  expect standing(tab) == Standing { canyon: 7, words: 1, rival_score: 13 }
  for button in ["Logbook", "Canyon 60", "Logbook", "Race"] { tab.click(button) }
  expect standing(tab) == Standing { canyon: 7, words: 1, rival_score: 13 }
}

test "a row opens its canyon as its link would, with any race or finished ribbon" {
  set_time_limit(180s)
  tab = open_link("/")
  enter(tab, "moon")
  tab.visit(challenge_link(best_dive))
  finish(tab, whole_dive)
  for button in ["Logbook", "Canyon 60"] { tab.click(button) }
  expect tab.address() == "/?canyon=60" and standing(tab) == Standing { canyon: 60, words: 1 }
  for key in ["t", "o", "enter"] { tab.press(key) }
  for button in ["Ribbon", "Logbook", "Canyon 60"] { tab.click(button) }
  expect text_of(tab, "#words") == "2"
  for button in ["Logbook", "Canyon 7"] { tab.click(button) }
  expect text_of(tab, ".outcome h2") == "You lose, 13 to 8"
}

test "a record from before the logbook has no dive until one equals it" {
  set_time_limit(180s)
  tab = open_canyon()
  tab.store(:local, "records", `{"fewest_words":[[7,9]]}`)
  tab.reload()
  finish(tab, whole_dive)
  tab.click("Logbook")
  expect logbook_rows(tab) == [todays_row, "Canyon 7 9 words"]
  for button in ["Close", "Dive again"] { tab.click(button) }
  enter(tab, mixed_dive.0)
  tab.type("Keyboard layout", "Dvorak")
  finish(tab, mixed_dive.1)
  tab.click("Logbook")
  expect logbook_rows(tab) == [todays_row, "Canyon 7 9 words Race See ribbon"]
}

test "of two tabs that finish by turns, the better dive is kept, and an open logbook shows it" {
  set_time_limit(180s)
  (slow, fast, reader) = (open_canyon(), open_canyon(), open_link("/"))
  for tab in [slow, fast, reader] { shrink_for_speed(tab) }
  reader.click("Logbook")
  for at, word in whole_dive.words().list() {
    enter(slow, word)
    if best_dive.words().list().get(at) is some(other) { enter(fast, other) }
  }

  expect logbook_rows(reader) == [todays_row, "Canyon 7 8 words Race See ribbon"]
  reader.click("Race")
  expect rival_gauge(reader)[0] == "8"
}

test "a long logbook has pages, and fits a phone" {
  set_time_limit(180s)
  tab = open_canyon()
  old_records = List.filled_by(40, at => "[{99_999 - at},112]").join(",")
  tab.store(:local, "records", "\{\"fewest_words\":[{old_records}]}")
  finish(tab, whole_dive)
  tab.resize(321, 640)
  tab.click("Logbook")
  expect not tab.overflows_horizontally(css("html, dialog, dialog div"))
  first_page = logbook_rows(tab)
  tab.click("Next page")
  expect (first_page + logbook_rows(tab))[2..]
    == List.filled_by(40, at => "Canyon {99_960 + at} 112 words")
}

test "See ribbon shows the kept dive and shares it, and leaves the dive under way untouched" {
  set_time_limit(180s)
  tab = open_with_record()
  tab.click("Hint")
  enter(tab, "water")
  tab.type("Your word", "isl")
  for is_by_button in [true, false] {
    for button in ["Logbook", "See ribbon"] { tab.click(button) }
    expect tab.texts(css(".word")).join(" ") == whole_dive
    expect poster_caption(tab) == "Canyon 7 · 8 of 8 eaten · 13 words · 0 hints"
    expect tab.texts(css("dd")) == ["13", "0", "33", "34"]
    for key in ["a", "?", "enter"] { tab.press(key) }
    tab.click("Copy challenge link")
    expect tab.copied()?.ends_with(challenge_link(whole_dive)) == true
    wait(2s)

    if is_by_button { tab.click("Back to your dive") } else { tab.back() }
    expect tab.address() == "/?canyon=8" and tab.value("Your word") == "isl"
    expect text_of(tab, ".flapping") == "w"
  }

  tab.click("Ribbon")
  expect tab.texts(css(".word")) == ["water"] and tab.texts(css("dd"))[1] == "1"
}

test "a kept dive's ribbon is hidden while the tab races it, even from another canyon" {
  set_time_limit(180s)
  tab = open_with_record()
  for button in ["Logbook", "Race", "Logbook"] { tab.click(button) }
  expect tab.is_disabled("See ribbon") and tab.is_visible("Hidden while you race it")
  tab.visit("/?canyon=8#logbook=7")
  expect tab.is_disabled("See ribbon") and tab.texts(css(".word")) == []

  tab.click("Canyon 7")
  if each(true, false) { tab.click("Stop racing") } else { finish(tab, whole_dive) }
  for button in ["Logbook", "See ribbon"] { tab.click(button) }
  expect tab.texts(css("h1")) == ["Your best dive"]
  expect tab.texts(css(".word")).join(" ") == whole_dive
}

fn open_with_two_records(address: Str) -> BrowserTab {
  tab = open_canyon()
  shrink_for_speed(tab)
  finish(tab, whole_dive)
  tab.visit("/?canyon=8")
  finish(tab, eighth_canyon_dive)
  tab.visit(address)
  tab
}

fn see_ribbon(tab: BrowserTab, number: Int) {
  tab.click("Logbook")
  tab.click(in_row("Canyon {number}", "See ribbon"))
  expect poster_caption(tab).starts_with("Canyon {number} ")
}

test "Back to your dive takes one press from a second kept ribbon" {
  set_time_limit(180s)
  tab = open_with_two_records("/?canyon=9")
  swim_words(tab, "water")
  for second in [8, 7] {
    for number in [7, second] { see_ribbon(tab, number) }
    tab.click("Back to your dive")
    expect tab.address() == "/?canyon=9" and text_of(tab, "hgroup p") == "Canyon 9"
    expect own_gauges(tab) == ["56 m", "1", "0 of 8"] and tab.is_focused("Your word")
  }
}

fn saves(tab: BrowserTab) -> (Text?, Text?) {
  (tab.stored(:session, "dives"), tab.stored(:local, "records"))
}

test "after any walk among kept ribbons, one press brings back the dive, and nothing saved has changed" {
  set_time_limit(240s)
  (address, seed) = each(("/?canyon=9", 1), ("/", 2))
  var rng = random.new(seed)
  tab = open_with_two_records(address)
  swim_words(tab, "water")
  tab.click("Hint")
  left = (tab.address(), text_of(tab, "hgroup p"), own_gauges(tab))
  saved = saves(tab)
  for _ in 0..6 {
    tab.type("Your word", "isl")
    var draft = "isl", ribbons = 1
    see_ribbon(tab, 7)
    for _ in 0..rng.below(5) {
      match rng.below(6) {
        0 => {
          tab.reload()
          draft = ""
        }
        1 if ribbons > 1 => {
          tab.back()
          ribbons -= 1
        }
        2 => for button in ["Logbook", "Close"] { tab.click(button) }
        3 => {
          tab.visit("{address}#logbook={if tab.address().ends_with("7") { 8 } else { 7 }}")
          ribbons += 1
        }
        else => {
          see_ribbon(tab, 7 + rng.below(2))
          ribbons += 1
        }
      }
    }

    tab.click("Back to your dive")
    expect (tab.address(), text_of(tab, "hgroup p"), own_gauges(tab)) == left
    expect tab.value("Your word") == draft
  }

  expect saved.0 is not none and saved.1 is not none and saves(tab) == saved
}

test "a look at one kept ribbon leaves no extra step for the browser's Back" {
  set_time_limit(180s)
  tab = open_with_record()
  tab.visit("/?canyon=9")
  see_ribbon(tab, 7)
  tab.click("Back to your dive")
  tab.back()
  expect tab.address() == "/?canyon=8"
}
