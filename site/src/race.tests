import test_tabs { BrowserTab, css }
import ./helpers {
  Standing, best_dive, challenge_code, challenge_link, enter, finish, open_canyon, open_link,
  shrink_for_speed, standing, text_of, whole_dive,
}

with test_tabs

const unreadable = "This challenge can't be read."

fn is_asked(tab: BrowserTab) -> Bool { tab.is_visible("Leave your dive to race?") }

// A link can load the page afresh, or be pasted into a tab that's in its canyon already.
fn follow(tab: BrowserTab, link: Str, is_pasted: Bool) {
  if not is_pasted { tab.visit("/?canyon=8") }
  tab.visit(link)
}

test "only a finished dive's ribbon offers a challenge, which opens a race in another browser" {
  set_time_limit(120s)
  tab = open_canyon()
  for word in whole_dive.words() {
    if word == "hides" {
      tab.click("Ribbon")
      expect not tab.is_visible("Copy challenge link")
      tab.click("Keep swimming")
      tab.click("Hint")
    }

    enter(tab, word)
  }

  tab.click("Ribbon")
  tab.click("Copy challenge link")
  link = challenge_link(whole_dive, hints: 1)
  expect tab.copied()?.ends_with(link) == true

  friend = open_link(link, browser: "friend")
  expect standing(friend) == Standing { canyon: 7, words: 0, rival_score: 14 }
    and not is_asked(friend)
  expect friend.address() == "/?canyon=7" and friend.is_focused("Your word")
}

test "a challenge with the most hints that can be counted opens, and lasts through a reload" {
  set_time_limit(120s)
  tab = open_link(challenge_link(best_dive, hints: 1 << 56))
  expect standing(tab) == Standing { canyon: 7, words: 0, rival_score: 72_057_594_037_927_944 }
  tab.reload()
  expect standing(tab) == Standing { canyon: 7, words: 0, rival_score: 72_057_594_037_927_944 }
}

test "a challenge that can't be read is said to be so, and changes nothing" {
  set_time_limit(180s)
  is_pasted = each(false, true)
  code = challenge_code(whole_dive)
  for link in [
    challenge_link(whole_dive.replace(" hides", "")),
    challenge_link("{whole_dive} moon"),
    challenge_link(whole_dive.replace("anthem", "hockey")),
    challenge_link(whole_dive.replace("anthem", "zzzz")),
    "/?canyon=7#challenge={code.first_bytes(code.size / 2)}",
    "/?canyon=7#challenge=%E0%A4%A",
    "/?canyon=7#challenge",
    "/#challenge={code}",
  ] {
    tab = open_canyon()
    enter(tab, "water")
    expect not tab.is_visible(unreadable)
    follow(tab, link, is_pasted)
    expect tab.is_visible(unreadable) and not is_asked(tab)
    expect standing(tab) == Standing { canyon: 7, words: 1 }
    tab.close()
  }
}

test "a challenge asks before it replaces a dive, and Stop racing keeps the new one" {
  set_time_limit(120s)
  is_pasted = each(false, true)
  tab = open_canyon()
  enter(tab, "water")
  follow(tab, challenge_link(whole_dive), is_pasted)
  tab.click("Keep my dive")
  expect standing(tab) == Standing { canyon: 7, words: 1 }
  tab.reload()
  expect standing(tab) == Standing { canyon: 7, words: 1 } and not is_asked(tab)

  follow(tab, challenge_link(whole_dive), is_pasted)
  tab.click("Start the race")
  expect standing(tab) == Standing { canyon: 7, words: 0, rival_score: 13 }
  enter(tab, "moon")
  tab.click("Stop racing")
  expect standing(tab) == Standing { canyon: 7, words: 1 } and tab.is_focused("Your word")
  tab.reload()
  expect standing(tab) == Standing { canyon: 7, words: 1 } and not is_asked(tab)
  tab.click("Ribbon")
  expect tab.texts(css(".word")) == ["moon"]
}

test "the question keeps the keys from the game, and Escape declines it" {
  set_time_limit(120s)
  tab = open_canyon()
  enter(tab, "water")
  tab.visit(challenge_link(whole_dive))
  expect is_asked(tab)
  for key in ["a", "?", "escape"] { tab.press(key) }
  expect not is_asked(tab) and standing(tab) == Standing { canyon: 7, words: 1 }
  expect tab.value("Your word") == ""
  tab.press("a")
  expect tab.value("Your word") == "a"
}

test "Back declines the question too, and gives the keys back" {
  set_time_limit(120s)
  tab = open_canyon()
  enter(tab, "water")
  tab.visit(challenge_link(whole_dive))
  tab.back()
  expect not is_asked(tab) and standing(tab) == Standing { canyon: 7, words: 1 }
  tab.press_in("Mute", "a")
  expect tab.value("Your word") == "a"
}

test "a race goes on through a reload, another canyon, its own link and one that can't be read" {
  set_time_limit(120s)
  tab = open_link(challenge_link(whole_dive))
  enter(tab, "water")
  tab.reload()
  expect standing(tab) == Standing { canyon: 7, words: 1, rival_score: 13 }
  tab.visit("/?canyon=8")
  expect standing(tab) == Standing { canyon: 8, words: 0 }
  for link in ["/?canyon=7", challenge_link(whole_dive), challenge_link("moon")] {
    tab.visit(link)
    expect standing(tab) == Standing { canyon: 7, words: 1, rival_score: 13 } and not is_asked(tab)
  }

  // The same words with a hint are another rival.
  tab.visit(challenge_link(whole_dive, hints: 1))
  tab.click("Keep my dive")
  expect standing(tab) == Standing { canyon: 7, words: 1, rival_score: 13 }
}

test "a challenge replaces a finished dive, or one with only a hint, without asking" {
  set_time_limit(120s)
  tab = open_canyon()
  tab.click("Hint")
  tab.visit(challenge_link(whole_dive))
  finish(tab, best_dive)
  expect tab.is_visible("Your best in canyon 7 is 8 words.")
  tab.visit(challenge_link(best_dive))
  expect standing(tab) == Standing { canyon: 7, words: 0, rival_score: 8 }
}

test "once a race is over, its link shows the result again, and Race starts the rematch" {
  set_time_limit(180s)
  (address, is_from_ribbon) = each(("/?canyon=7", false), ("/?canyon=8", true))
  tab = open_canyon()
  shrink_for_speed(tab)
  finish(tab, whole_dive)
  for button in ["Logbook", "Race"] { tab.click(button) }
  finish(tab, whole_dive)
  for is_pasted in [true, false] {
    follow(tab, challenge_link(whole_dive), is_pasted)
    expect text_of(tab, ".outcome h2") == "It's a draw, 13 to 13"
  }

  tab.visit(address)
  tab.click("Logbook")
  if is_from_ribbon { tab.click("See ribbon") }
  tab.click("Race")
  expect standing(tab) == Standing { canyon: 7, words: 0, rival_score: 13 }
  expect not is_asked(tab) and tab.address() == "/?canyon=7"
}

test "Dive again keeps the rival, and New canyon drops it" {
  set_time_limit(120s)
  tab = open_link(challenge_link(whole_dive))
  enter(tab, "water")
  for button in ["Ribbon", "Dive again", "Leave"] { tab.click(button) }
  expect standing(tab) == Standing { canyon: 7, words: 0, rival_score: 13 }
  enter(tab, "water")
  for button in ["Ribbon", "New canyon", "Leave"] { tab.click(button) }
  expect standing(tab) is Standing { words: 0, rival_score: none, .. }
  tab.visit("/?canyon=7")
  expect standing(tab) == Standing { canyon: 7, words: 0 }
}

test "Back from a new canyon, to where a challenge was pasted, shows the address's canyon" {
  set_time_limit(120s)
  tab = open_canyon()
  tab.visit(challenge_link(whole_dive))
  enter(tab, "water")
  for button in ["Ribbon", "New canyon", "Leave"] { tab.click(button) }
  tab.back()
  expect (tab.address(), text_of(tab, "hgroup p")) == ("/?canyon=7", "Canyon 7")
}

test "the notice about a challenge covers none of a phone's keys" {
  set_time_limit(120s)
  tab = open_canyon()
  tab.resize(360, 640)
  tab.visit(challenge_link("moon"))
  expect not tab.bounding_box(css(".toast")).overlaps(tab.bounding_box(css(".helm")))
}
