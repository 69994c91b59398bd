import test_tabs { BrowserTab, becomes_true, css, wait }
import ./helpers { enter, flaps_seen, open_canyon, text_of }

with test_tabs

fn keys(tab: BrowserTab, selector: Str) -> Text { text_of(tab, ".half{selector}") }

test "each letter flaps once, in order, even if a word is entered before the last is over" {
  tab = open_canyon()
  enter(tab, "fin water")
  expect flaps_seen(tab) == "Lf Ri Rn Lw La Lt Le Lr"
}

test "the chosen layout decides what's shown and what flaps" {
  tab = open_canyon()
  expect keys(tab, ".fin-left button") == "qwertasdfgzxcvb"
  expect keys(tab, ".fin-right button") == "yuiophjklnm"
  tab.type("Keyboard layout", "Dvorak")
  expect keys(tab, ".fin-left button") == "pyaoeuiqjkx"
  enter(tab, "water")
  expect flaps_seen(tab) == "Rw La Rt Le Rr"
}

test "changing the layout finishes a swim that began on the old one" {
  tab = open_canyon()
  enter(tab, "water")
  wait(400ms)
  tab.type("Keyboard layout", "Dvorak")
  expect flaps_seen(tab) == ""
}

test "a word can be tapped out, and only keys that continue an unused word stay lit" {
  tab = open_canyon()
  for letter in "m o o n x".words() { tab.click(css(".half button", text: letter)) }
  tab.click("Delete a letter")
  expect tab.value("Your word") == "moon"
  expect keys(tab, " button:not(.dead-end)") == "sbl"
  enter(tab, "moonlit")
  tab.click("Delete a letter")
  tab.type("Your word", "moonli")
  expect keys(tab, " button:not(.dead-end)") == "g"
}

test "letters reach the word while another control has the focus" {
  tab = open_canyon()
  tab.press_in("Keyboard layout", "d")
  tab.press("o")
  expect tab.value("Your word") == "do"
  expect keys(tab, ".fin-left button") == "qwertasdfgzxcvb"
}

test "a swim that the ribbon interrupts is seen afterward" {
  tab = open_canyon()
  enter(tab, "fin")
  tab.click("Ribbon")
  wait(2s)
  tab.click("Keep swimming")
  expect flaps_seen(tab) == "Lf Ri Rn"
}

test "a swim waits at whichever flap the ribbon is opened, even between queued words" {
  set_time_limit(120s)
  tab = open_canyon()
  enter(tab, "fin up")
  for letter in "f i n u p".words() {
    expect becomes_true(600ms, () => keys(tab, " .flapping") == letter)
    tab.click("Ribbon")
    wait(1s)
    tab.click("Keep swimming")
    expect keys(tab, " .flapping") == letter
  }
}
