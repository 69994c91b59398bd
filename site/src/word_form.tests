import test_tabs { css }
import ./helpers { advice_line, enter, open_canyon, text_of }

with test_tabs

test "the field keeps only letters, and colors each by its fin" {
  tab = open_canyon()
  expect tab.is_focused("Your word")
  tab.type("Your word", "Is1-laénd!")
  expect tab.value("Your word") == "island"
  expect text_of(tab, ".letters .fin-left") == "sad"
  expect text_of(tab, ".letters .fin-right") == "iln"
  tab.press("escape")
  expect tab.value("Your word") == ""
}

test "Enter and Space each play a word, and a refused one stays to be mended" {
  tab = open_canyon()
  enter(tab, "water")
  expect tab.value("Your word") == ""
  tab.type("Your word", "moon")
  tab.press("space")
  expect tab.value("Your word") == ""
  enter(tab, "MOON")
  expect tab.value("Your word") == "moon"
  expect tab.attribute("Your word", "aria-invalid") == "true"
}

test "Enter still plays the word after a click on the canyon" {
  tab = open_canyon()
  tab.type("Your word", "island")
  tab.click(css("#stage"))
  tab.press("enter")
  expect text_of(tab, "#words") == "1"
}

test "each key does its job wherever the focus is, unless it presses the button that has it" {
  set_time_limit(120s)
  (clicked, is_button) = each(("Your word", false), (css("#stage"), false), ("Mute", true))
  shift = each("", "shift+")
  tab = open_canyon()

  // A key, the word that it finds in the field, and what it leaves there.
  for (key, typed, left) in [
    ("s", "moon", "moons"),
    ("backspace", "moon", "moo"),
    ("escape", "moon", ""),
    ("?", "moon", "illustrating"),
    ("enter", "moon", if is_button { "moon" } else { "" }),
    ("space", "water", if is_button { "water" } else { "" }),
  ] {
    tab.type("Your word", typed)
    if clicked != "Your word" { tab.click(clicked) }
    tab.press("{shift}{key}")
    expect (key, tab.value("Your word")) == (key, left)
  }

  expect text_of(tab, "#words") == if is_button { "0" } else { "2" }
}

test "the field holds 16 letters, and the keys on the screen work at its end, not at the caret" {
  set_time_limit(120s)
  tab = open_canyon()
  tab.type("Your word", "responsibilitiesxy")
  expect tab.value("Your word") == "responsibilities"
  expect advice_line(tab) == "RESPONSIBILITIES ends 238 m from the krill."
  for key in "escape a n t left left".words() { tab.press(key) }
  tab.click("Delete a letter")
  expect tab.value("Your word") == "an"
  tab.press("left")
  tab.click(css(".half button", text: "d"))
  expect tab.value("Your word") == "and"
}
