import random
import test_tabs { css, open_blank_tab, wait }
import ./helpers {
  Standing, enter, finish, open_canyon, own_gauges, poster_caption, rival_gauge, standing, text_of,
  whole_dive,
}

with test_tabs

test "with no canyon in the address, or one that doesn't exist, the day's canyon opens" {
  tab = open_canyon()
  for address in ["/", "/?canyon=0", "/?canyon=deep", "/?canyon=100000"] {
    tab.visit(address)
    expect text_of(tab, "hgroup p") == "Canyon 60"  // The test's clock is on March 1, 2027.
  }
}

test "a reload keeps the dive, its hints and the layout, and another canyon has a dive of its own" {
  tab = open_canyon()
  enter(tab, "island")
  tab.type("Keyboard layout", "Dvorak")
  enter(tab, "to")
  tab.click("Hint")
  tab.reload()
  expect own_gauges(tab) == ["380 m", "2", "0 of 8"] and rival_gauge(tab) == []
  expect tab.value("Keyboard layout") == "dvorak"
  enter(tab, "island")
  tab.click("Ribbon")
  expect poster_caption(tab) == "Canyon 7 · 0 of 8 eaten · 2 words · 1 hint"

  tab.visit("/?canyon=8")
  expect standing(tab) == Standing { canyon: 8, words: 0 }
}

test "leaving a dive partway has to be confirmed, and then frees its words" {
  tab = open_canyon()
  tab.click("Hint")
  enter(tab, "hockey")
  tab.click("Ribbon")
  tab.click("Dive again")
  tab.click("Cancel")
  expect tab.texts(css(".word")) == ["hockey"]
  tab.click("Dive again")
  tab.click("Leave")
  expect own_gauges(tab) == ["0 m", "0", "0 of 8"] and rival_gauge(tab) == []
  expect tab.is_focused("Your word")
  enter(tab, "hockey")
  tab.click("Ribbon")
  expect poster_caption(tab) == "Canyon 7 · 1 of 8 eaten · 1 word · 0 hints"
}

test "two tabs dive separately, and share the record that one of them sets" {
  set_time_limit(120s)
  (tab, other) = (open_canyon(), open_canyon())
  for at, word in whole_dive.words().list() {
    enter(tab, word)
    if at == 1 { enter(other, "hockey") }
  }

  tab.reload()
  expect tab.is_visible("Your best in canyon 7 is 13 words.")
  other.reload()
  other.click("Ribbon")
  expect other.texts(css(".word")) == ["hockey"]
  expect other.is_visible("Your best in canyon 7 is 13 words.")

  tab.click("Copy canyon link")
  expect tab.copied()?.ends_with("/?canyon=7") == true
  tab.click("New canyon")
  wait(2s)
  number = text_of(tab, "hgroup p").trim_prefix("Canyon ")
  expect number != "7" and tab.address() == "/?canyon={number}"
}

test "a dive with a hint sets no record" {
  set_time_limit(120s)
  tab = open_canyon()
  tab.click("Hint")
  finish(tab, whole_dive)
  expect tab.is_visible("Finish canyon 7 with no hints to set a record.")
}

test "a reload doesn't wipe out a hint, even one that's taken just before the last word" {
  set_time_limit(120s)
  tab = open_canyon()
  for word in whole_dive.words() {
    if word == "hides" {
      tab.press("?")
      tab.reload()
    }

    enter(tab, word)
  }

  tab.click("Ribbon")
  expect poster_caption(tab) == "Canyon 7 · 8 of 8 eaten · 13 words · 1 hint"
  expect tab.is_visible("Finish canyon 7 with no hints to set a record.")
}

test "a look at a friend's canyon doesn't lose the dive in this one" {
  tab = open_canyon()
  enter(tab, "island water")
  tab.visit("/?canyon=8")
  enter(tab, "moon")
  tab.visit("/?canyon=7")
  expect text_of(tab, "#words") == "2"
}

test "no mix of links, reloads, Back and Forward loses a word that was played in the tab" {
  set_time_limit(180s)
  var rng = random.new(each(1, 2, 3))
  tab = open_canyon()
  var played = Map<Text, Int>(), pages_behind = 0, pages_ahead = 0
  for word in "to it of an up we do me be go he us".words() {
    enter(tab, word)
    played.get_or_insert(text_of(tab, "hgroup p"), 0) += 1
    match rng.below(5) {
      0 => tab.reload()
      1 | 2 if pages_behind > 0 => {
        tab.back()
        (pages_behind, pages_ahead) = (pages_behind - 1, pages_ahead + 1)
      }
      3 if pages_ahead > 0 => {
        tab.forward()
        (pages_behind, pages_ahead) = (pages_behind + 1, pages_ahead - 1)
      }
      else => {
        tab.visit(["/", "/?canyon=7", "/?canyon=8"].filter(to => to != tab.address())[rng.below(2)])
        (pages_behind, pages_ahead) = (pages_behind + 1, 0)
      }
    }

    shown = text_of(tab, "hgroup p")
    if tab.address().strip_prefix("/?canyon=") is some(asked) { expect shown == "Canyon {asked}" }
    expect (shown, text_of(tab, "#words")) == (shown, "{played.get(shown) else 0}")
  }
}

test "a dive that's given up for a new canyon doesn't come back" {
  tab = open_canyon()
  enter(tab, "island")
  for button in ["Ribbon", "New canyon", "Leave"] { tab.click(button) }
  tab.visit("/?canyon=7")
  expect text_of(tab, "#words") == "0"
}

test "a tab that has only its latest dive, from yesterday's canyon, goes on with that" {
  tab = open_blank_tab()
  tab.store(:session, "dive", `{"canyon": 59, "words": [{"word": "moon", "layout": "qwerty"}]}`)
  tab.visit(each("/", "/?canyon=59"))
  expect standing(tab) == Standing { canyon: 59, words: 1 }
}
