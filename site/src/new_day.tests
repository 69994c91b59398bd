import clock { FakeClock }
import test_tabs { BrowserTab, becomes_true, css, open_blank_tab, wait }
import ./helpers {
  Standing, eighth_canyon_dive, enter, finish, logbook_rows, open_link, poster_caption,
  shrink_for_speed, standing, text_of, whole_dive,
}

// It's 23:50 on January 8, 2027, whose canyon is 8.
with test_tabs, Clock = FakeClock { ms: 1_799_452_200_000 }

fn open_page() -> BrowserTab {
  tab = open_link("/")
  shrink_for_speed(tab)
  tab
}

fn pass_midnight(tab: BrowserTab) {
  tab.hide()
  wait(15m)
  tab.show()
}

const finished_caption = "Canyon 8 · 8 of 8 eaten · 9 words · 0 hints"

test "the day after a finished dive, a reload opens the new canyon, and the logbook has the old" {
  set_time_limit(120s)
  tab = open_page()
  finish(tab, eighth_canyon_dive)
  tab.reload()
  pass_midnight(tab)
  expect poster_caption(tab) == finished_caption
  tab.reload()
  expect standing(tab) == Standing { canyon: 9, words: 0 }
  tab.click("Logbook")
  expect logbook_rows(tab) == ["Canyon 9 Today None yet", "Canyon 8 9 words Race See ribbon"]
  tab.click("Canyon 8")
  expect poster_caption(tab) == finished_caption
}

test "an unfinished dive goes on the next day, and its ribbon stays until the page is reloaded" {
  set_time_limit(180s)
  words = eighth_canyon_dive.words().list()
  tab = open_page()
  enter(tab, words[..3].join(" "))
  pass_midnight(tab)
  tab.reload()
  expect standing(tab) == Standing { canyon: 8, words: 3 }
  enter(tab, words[3..].join(" "))
  expect becomes_true(30s, () => tab.is_visible(css("#poster")))
  for button in ["Logbook", "Close", "Logbook", "See ribbon", "Back to your dive"] {
    tab.click(button)
  }

  wait(10s)
  expect text_of(tab, "h1") == "A well-fed octopus" and poster_caption(tab) == finished_caption
  tab.reload()
  expect standing(tab) == Standing { canyon: 9, words: 0 }
}

test "a new canyon with no words in it doesn't take the place of the day's" {
  set_time_limit(120s)
  tab = open_page()
  enter(tab, "water")
  for button in ["Ribbon", "New canyon", "Leave"] { tab.click(button) }
  expect standing(tab).canyon != 8
  tab.visit("/")
  expect standing(tab) == Standing { canyon: 8, words: 0 }
}

test "a finished dive that's saved only as a tab's latest stays at its link" {
  set_time_limit(120s)
  words = whole_dive.words().list().map(word => "\{\"word\": \"{word}\", \"layout\": \"qwerty\"}")
  tab = open_blank_tab()
  tab.set_frame_rate(5)
  tab.store(:session, "dive", "\{\"canyon\": 7, \"words\": [{words.join(", ")}]}")
  tab.visit(each("/", "/?canyon=8"))
  expect standing(tab) == Standing { canyon: 8, words: 0 }
  enter(tab, "water")
  tab.visit("/?canyon=7")
  expect tab.texts(css(".word")).join(" ") == whole_dive
}
