import clock { FakeClock }
import test_tabs { BrowserTab, open_blank_tab }
import ./helpers {
  Standing, challenge_link, enter, finish, logbook_rows, open_canyon, open_link, own_gauges,
  poster_caption, rival_gauge, shrink_for_speed, standing, whole_dive,
}

// It's noon on January 8, 2027, whose canyon is 8.
with test_tabs, Clock = FakeClock { ms: 1_799_409_600_000 }

test "an address with no number goes on with a race only once a word has been swum in it" {
  set_time_limit(120s)
  tab = open_link(challenge_link(whole_dive))
  tab.visit("/")
  expect standing(tab) == Standing { canyon: 8, words: 0 }
  tab.visit("/?canyon=7")
  expect standing(tab) == Standing { canyon: 7, words: 0, rival_score: 13 }
  enter(tab, "water")
  tab.visit("/")
  expect standing(tab).canyon == 7 and own_gauges(tab) == ["56 m", "1", "0 of 8"]
  expect rival_gauge(tab) == ["13", "230 m", "1 of 8"]
}

test "a hint alone makes the day's dive the one that an address with no number opens" {
  set_time_limit(120s)
  tab = open_link("/")
  tab.click("Hint")
  tab.visit("/?canyon=7")
  enter(tab, "water")
  tab.visit("/")
  expect standing(tab) == Standing { canyon: 8, words: 0 }
  enter(tab, "moon")
  tab.click("Ribbon")
  expect poster_caption(tab) == "Canyon 8 · 0 of 8 eaten · 1 word · 1 hint"
  tab.visit("/?canyon=7")
  expect own_gauges(tab) == ["56 m", "1", "0 of 8"]
}

test "a reload keeps the words, but not what's typed or an unfinished dive's ribbon" {
  set_time_limit(120s)
  tab = open_canyon()
  enter(tab, "water moon")
  tab.type("Your word", "isl")
  tab.click("Ribbon")
  tab.reload()
  expect own_gauges(tab) == ["76 m", "2", "0 of 8"] and tab.value("Your word") == ""
}

test "a tab whose dives can't be read starts afresh, and the logbook is unharmed" {
  set_time_limit(120s)
  tab = open_canyon()
  shrink_for_speed(tab)
  finish(tab, whole_dive)
  for key in ["dives", "dive"] { tab.store(:session, key, "not a dive") }
  tab.reload()
  expect standing(tab) == Standing { canyon: 7, words: 0 }
  tab.click("Logbook")
  expect logbook_rows(tab)[1] == "Canyon 7 13 words Race See ribbon"
}

const water_in_7 = `{"canyon": 7, "words": [{"word": "water", "layout": "qwerty"}]}`
const moon_in_9 = `{"canyon": 9, "words": [{"word": "moon", "layout": "qwerty"}]}`

// An old save has the latest dive under a key of its own. In the oldest, that's its only copy.
fn open_old_save(is_latest_filed: Bool) -> BrowserTab {
  tab = open_blank_tab()
  tab.set_frame_rate(5)
  latest = if is_latest_filed { "[7, {water_in_7}], " } else { "" }
  tab.store(:session, "dives", "\{\"by_canyon\": [{latest}[9, {moon_in_9}]]}")
  tab.store(:session, "dive", water_in_7)
  tab.visit("/")
  expect standing(tab) == Standing { canyon: 7, words: 1 }
  tab
}

test "an old save's latest dive goes on until another is played, and then stays at its link" {
  set_time_limit(120s)
  tab = open_old_save(each(true, false))
  enter(tab, "island")
  tab.reload()
  expect standing(tab) == Standing { canyon: 7, words: 2 }
  tab.visit("/?canyon=9")
  enter(tab, "to it")
  tab.visit("/")
  expect standing(tab) == Standing { canyon: 9, words: 3 }
  tab.visit("/?canyon=7")
  expect standing(tab) == Standing { canyon: 7, words: 2 }
}

test "an old save's latest dive doesn't come back once it's given up for a new canyon" {
  set_time_limit(120s)
  tab = open_old_save(each(true, false))
  for button in ["Ribbon", "New canyon", "Leave"] { tab.click(button) }
  tab.visit("/?canyon=7")
  expect standing(tab) == Standing { canyon: 7, words: 0 }
}
