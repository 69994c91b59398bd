import test_tabs { BrowserTab, becomes_true, css, wait }
import ./helpers {
  advice_line, best_dive, challenge_link, enter, finish, flaps_seen, open_canyon, open_link,
  own_gauges, poster_caption, rival_gauge, shrink_for_speed, swim_words, text_of, whole_dive,
}

with test_tabs

test "a word that's taken back replaces what was typed, and can be mended" {
  set_time_limit(120s)
  tab = open_canyon()
  expect tab.is_disabled("Take back")
  swim_words(tab, "hockey ant")
  tab.type("Your word", "xy")
  tab.click("Take back")
  expect own_gauges(tab) == ["230 m", "1", "1 of 8"] and tab.value("Your word") == "ant"
  expect advice_line(tab) == "ANT ends 354 m from the sea butterfly."
    and tab.is_focused("Your word")
  for key in ["h", "e", "m"] { tab.press(key) }
  expect advice_line(tab) == "ANTHEM ends 213 m from the sea butterfly."
  tab.press("space")
  wait(2s)
  expect own_gauges(tab) == ["467 m", "2", "1 of 8"]
}

test "words can be taken back after a reload, and aren't in the ribbon, the record or the link" {
  set_time_limit(120s)
  tab = open_canyon()
  swim_words(tab, "water moon island")
  tab.click("Take back")
  tab.reload()
  expect own_gauges(tab) == ["76 m", "2", "0 of 8"]
  expect advice_line(tab).starts_with("The krill is 512 m ")
  for _ in 0..2 { tab.click("Take back") }
  expect tab.is_disabled("Take back") and tab.value("Your word") == "water"
  tab.press("escape")
  finish(tab, whole_dive)
  expect tab.is_visible("Your best in canyon 7 is 13 words.")
  expect poster_caption(tab) == "Canyon 7 · 8 of 8 eaten · 13 words · 0 hints"
  expect tab.texts(css(".word")).join(" ") == whole_dive
  tab.click("Copy challenge link")
  expect tab.copied()?.ends_with(challenge_link(whole_dive)) == true
}

test "a word that's waiting makes no flap, and the one before it makes all of its own" {
  set_time_limit(120s)
  tab = open_canyon()
  enter(tab, "illustrating intelligent")
  tab.click("Take back")
  expect flaps_seen(tab, watch: 6s) == "Ri Rl Rl Ru Ls Lt Lr La Lt Ri Rn Lg"
  expect own_gauges(tab) == ["306 m", "1", "1 of 8"] and tab.value("Your word") == "intelligent"
}

test "a word that's being swum stops at once, and so does the ghost's" {
  set_time_limit(120s)
  tab = open_link(challenge_link(best_dive))
  swim_words(tab, "hockey")
  enter(tab, "anthem")
  expect becomes_true(3s, () => text_of(tab, ".flapping") == "e")
  expect rival_gauge(tab)[1] != "306 m"
  tab.click("Take back")
  expect own_gauges(tab) == ["230 m", "1", "1 of 8"]
    and rival_gauge(tab) == ["8", "306 m", "1 of 8"]
  expect flaps_seen(tab, watch: 6s) == ""
  tab.press("enter")
  expect flaps_seen(tab, watch: 6s) == "La Rn Lt Rh Le Rm"
}

test "frame by frame, a race goes on as if a waiting word that's taken back had never been entered" {
  set_time_limit(120s)
  tabs = [open_link(challenge_link(best_dive)), open_link(challenge_link(best_dive))]
  for tab in tabs {
    shrink_for_speed(tab)
    enter(tab, "hockey to")
  }

  enter(tabs[0], "able")
  for frame in 0..30 {
    if frame == 3 { tabs[0].click("Take back") }
    shown = tabs.map(tab => (text_of(tab, "#depth"), text_of(tab, "#eaten"), rival_gauge(tab)))
    expect (frame, shown[0]) == (frame, shown[1])
    wait(200ms)
  }

  expect rival_gauge(tabs[0])[2] == "2 of 8"
}

test "a word that's taken back is previewed and swum on the layout that's chosen now" {
  set_time_limit(120s)
  tab = open_canyon()
  swim_words(tab, "hockey anthem able")
  tab.type("Keyboard layout", "Dvorak")
  tab.click("Take back")
  expect own_gauges(tab) == ["467 m", "2", "1 of 8"] and tab.value("Keyboard layout") == "dvorak"
  expect advice_line(tab) == "ABLE ends 107 m from the sea butterfly."
  tab.press("enter")
  wait(2s)
  expect own_gauges(tab) == ["581 m", "3", "1 of 8"]
}

test "the ghost goes back with each word, unless it was already resting" {
  set_time_limit(180s)
  tab = open_link(challenge_link(best_dive))
  shrink_for_speed(tab)
  swim_words(tab, "hockey anthem able health auburn ago indigo hill abbeys")
  expect becomes_true(20s, () => rival_gauge(tab) == ["8", "2,508 m", "8 of 8"])
  tab.click("Take back")
  expect own_gauges(tab) == ["1,586 m", "8", "5 of 8"]
  expect rival_gauge(tab) == ["8", "2,508 m", "8 of 8"]
  tab.click("Take back")
  for is_reloaded in [false, true] {
    if is_reloaded { tab.reload() }
    expect own_gauges(tab) == ["1,494 m", "7", "4 of 8"]
    expect rival_gauge(tab) == ["8", "2,128 m", "7 of 8"]
  }
}

// Real keys give the field an undo of its own, which `type` doesn't.
test "Ctrl+Z brings back a morsel that was caught, and with no words it changes nothing" {
  set_time_limit(120s)
  tab = open_canyon()
  for key in "h o c k e y space".words() { tab.press(key) }
  wait(2s)
  for _ in 0..2 {
    tab.press("ctrl+z")
    expect own_gauges(tab) == ["0 m", "0", "0 of 8"] and tab.is_disabled("Take back")
    expect advice_line(tab) == "HOCKEY catches the krill!"
  }

  for key in ["s", "ctrl+z"] { tab.press(key) }
  expect tab.value("Your word") == "hockeys"
  tab.press("escape")
  expect advice_line(tab).starts_with("The krill is 336 m away.")
}

test "Ctrl+Z and Cmd+Z take back one word wherever the focus is, and other chords take none" {
  set_time_limit(120s)
  tab = open_canyon()
  enter(tab, "to it of an up we do me")
  for chord in ["z", "ctrl+shift+z", "ctrl+alt+z", "alt+z", "ctrl+y"] { tab.press(chord) }
  expect text_of(tab, "#words") == "8"

  var taken = List<Text>()
  for chord in ["ctrl+z", "meta+z"] {
    for control in ["Your word", "Keyboard layout", "Mute"] {
      tab.press_in(control, chord)
      taken.push(tab.value("Your word"))
      expect tab.is_focused("Your word")
    }
  }

  expect taken.join(" ") == "me do we up an of"
  for key in ["ctrl", "z"] { tab.key_down(key) }
  tab.key_repeat("z")
  expect text_of(tab, "#words") == "1" and tab.value("Your word") == "it"
}

test "Ctrl+Z takes nothing back from behind the ribbon, the logbook or a question" {
  set_time_limit(120s)
  tab = open_canyon()
  enter(tab, "water")
  for (opener, closer) in [("Ribbon", "Keep swimming"), ("Logbook", "Close")] {
    tab.click(opener)
    tab.press("ctrl+z")
    tab.click(closer)
  }

  tab.visit(challenge_link(whole_dive))
  tab.press("ctrl+z")
  tab.click("Keep my dive")
  expect text_of(tab, "#words") == "1"
  tab.press("ctrl+z")
  expect text_of(tab, "#words") == "0"
}

test "the word that makes the eighth catch stays, while it's being swum and on the ribbon" {
  set_time_limit(180s)
  tab = open_canyon()
  shrink_for_speed(tab)
  enter(tab, whole_dive)
  expect tab.is_disabled("Take back")
  wait(200ms * 63)
  expect text_of(tab, ".flapping") is "h" | "i" | "d"
  tab.press("ctrl+z")
  expect tab.is_disabled("Take back") and tab.value("Your word") == ""
  wait(3s)
  tab.press("ctrl+z")
  expect poster_caption(tab) == "Canyon 7 · 8 of 8 eaten · 13 words · 0 hints"
}

fn hints_counted(tab: BrowserTab) -> Text {
  tab.click("Ribbon")
  hints: Text = tab.texts(css("dd"))[1]
  tab.click("Keep swimming")
  hints
}

test "a hint still counts once its word is taken back, and one from a new place is another" {
  set_time_limit(120s)
  tab = open_canyon()
  enter(tab, "hockey")
  for button in ["Hint", "Swim", "Take back", "Hint"] { tab.click(button) }
  expect hints_counted(tab) == "1"
  tab.click("Take back")
  tab.reload()
  enter(tab, "water")
  expect hints_counted(tab) == "1"
  tab.click("Hint")
  expect hints_counted(tab) == "2"

  tab.click("Take back")
  finish(tab, best_dive)
  expect poster_caption(tab) == "Canyon 7 · 8 of 8 eaten · 8 words · 2 hints"
  expect tab.is_visible("Finish canyon 7 with no hints to set a record.")
  tab.click("Dive again")
  finish(tab, best_dive)
  expect tab.is_visible("Your best in canyon 7 is 8 words.")
}

test "a dive that took more hints than it ends with words still makes a challenge that opens" {
  set_time_limit(180s)
  tab = open_canyon()
  shrink_for_speed(tab)
  for word in "to it of an up we do me be".words() {
    tab.click("Hint")
    enter(tab, word)
  }

  for _ in 0..8 { tab.click("Take back") }
  expect hints_counted(tab) == "9"
  tab.click("Take back")
  finish(tab, best_dive)
  expect poster_caption(tab) == "Canyon 7 · 8 of 8 eaten · 8 words · 9 hints"
  tab.click("Copy challenge link")
  link = challenge_link(best_dive, hints: 9)
  expect tab.copied()?.ends_with(link) == true
  expect rival_gauge(open_link(link, browser: "friend"))[0] == "17"
}

test "hints that outnumber the words still lose a race, and count against whoever races the link" {
  set_time_limit(240s)
  tab = open_link(challenge_link(whole_dive, hints: 4))
  shrink_for_speed(tab)
  for word in "an at to it in is on no so we he me".words() {
    tab.click("Hint")
    enter(tab, word)
  }

  for _ in 0..12 { tab.click("Take back") }
  finish(tab, best_dive)
  for is_reloaded in [false, true] {
    if is_reloaded { tab.reload() }
    expect text_of(tab, ".outcome h2") == "You lose, 20 to 17"
    expect tab.texts(css("dd"))[..2] == ["8", "12"]
    expect tab.is_visible("Finish canyon 7 with no hints to set a record.")
  }

  tab.click("Copy challenge link")
  link = challenge_link(best_dive, hints: 12)
  expect tab.copied()?.ends_with(link) == true
  friend = open_link(link, browser: "friend")
  shrink_for_speed(friend)
  expect rival_gauge(friend)[0] == "20"
  finish(friend, whole_dive)
  expect text_of(friend, ".outcome h2") == "You win, 13 to 20"
}
