import json
import test_tabs { BrowserTab, css, in_row, wait }
import ./helpers {
  challenge_link, eighth_canyon_dive, finish, is_on_screen, open_canyon, open_link, open_phone,
  rival_gauge, shrink_for_speed, whole_dive,
}
import ./hint
import ./saved_dive { SavedDive }
import ./vocabulary

type RefusingCopier {}

RefusingCopier is Copier {
  fn write(self, _text: Str) -> Copier.write { :refused }
}

with test_tabs, Copier = RefusingCopier {}

fn has_notice(tab: BrowserTab) -> Bool {
  tab.has_text(css("body"), "This browser wouldn't copy it.")
}

test "a challenge link that can't be copied is shown in a notice that can be closed" {
  set_time_limit(180s)
  (width, height, is_touched) = each((390, 664, true), (1280, 800, false))
  tab = if is_touched { open_phone("/?canyon=7", width, height) } else { open_canyon() }
  finish(tab, whole_dive)
  tab.click("Copy challenge link")
  expect has_notice(tab) and is_on_screen(tab.bounding_box("Dismiss"), width, height)
  expect is_on_screen(tab.bounding_box("Dive again"), width, height)
  link = tab.value("The link")
  expect link.starts_with("http") and link.ends_with(challenge_link(whole_dive))
  expect rival_gauge(open_link(challenge_link(whole_dive), browser: "friend"))[0] == "13"

  // On the phone, Dismiss scrolls to where the finger was, and a tap at once would be a double tap.
  wait(1s)
  if is_touched { tab.tap("Dismiss") } else { tab.click("Dismiss") }
  expect not has_notice(tab)
  tab.click("Copy challenge link")
  expect has_notice(tab)
  tab.click("Dive again")
  expect not has_notice(tab)
}

// It has a few hundred short words, and hints then finish it.
fn long_dive() -> Dive {
  var dive = Dive(7)
  for word in vocabulary.words.filter(word => word.size == 3)[..200] {
    if not dive.is_finished() { dive.play(word, :qwerty, vocabulary.words) }
  }

  while hint.best_word(dive, :qwerty, vocabulary.words) is some(word) {
    dive.play(word, :qwerty, vocabulary.words)
  }

  dive
}

test "either link is there in full, however long, in a notice that fits any window" {
  set_time_limit(240s)
  dive = long_dive()
  code = challenge.code_of(dive, 0)
  expect code.size > 2000
  tab = open_phone("/?canyon=8", 320, 568)
  tab.store(:session, "dive", json.encode(SavedDive {
    canyon: 7,
    words: saved_dive.words_of(dive),
  }))

  tab.visit("/?canyon=7")
  for (width, height) in [(320, 568), (667, 320), (1280, 800)] {
    tab.resize(width, height)
    for (button, ending, key) in [
      ("Copy canyon link", "/?canyon=7", "escape"),
      ("Copy challenge link", "/?canyon=7#challenge={code}", "enter"),
    ] {
      tab.press_in(button, "enter")
      expect is_on_screen(tab.bounding_box("Dismiss"), width, height)
      expect is_on_screen(tab.bounding_box(css("#uncopied")), width, height)
      expect not tab.overflows_horizontally(css("html, .summary, section, textarea"))
      expect tab.value("The link").ends_with(ending) and tab.is_focused("The link")
      if key == "enter" { tab.press("tab") }
      tab.press(key)
      expect not has_notice(tab) and tab.is_focused(button)
    }
  }
}

test "the notice goes with its ribbon, however that's left" {
  set_time_limit(240s)
  tab = open_canyon()
  shrink_for_speed(tab)
  finish(tab, whole_dive)
  tab.visit("/?canyon=8")
  finish(tab, eighth_canyon_dive)

  // Each of these leads to a ribbon, from which the next begins.
  ways_out: List<List<Text>> = [
    ["Logbook", "Canyon 7"],
    ["back", "Close"],
    ["Logbook", in_row("Canyon 7", "See ribbon")],
    ["Logbook", in_row("Canyon 8", "See ribbon")],
    ["back"],
    ["Back to your dive"],
    ["New canyon", "Hint", "Swim", "Ribbon"],
    ["Keep swimming", "Ribbon"],
  ]

  for steps in ways_out {
    tab.click("Copy canyon link")
    expect has_notice(tab)
    for step in steps {
      if step == "back" { tab.back() } else { tab.click(step) }
    }

    expect (steps, has_notice(tab)) == (steps, false)
  }
}
