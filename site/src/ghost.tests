import test_tabs { BrowserTab, becomes_true, css, wait }
import ./helpers {
  advice_line, best_dive, challenge_link, dive_after, enter, mixed_dive, open_canyon, open_link,
  own_gauges, rival_gauge, shrink_for_speed, swim_words, text_of, whole_dive,
}
import ./keyboard { Layout }
import ./vocabulary

test "the ghost's word starts and ends with the player's, whichever is longer" {
  (dive, rival) = (dive_after("to illustrating moon"), dive_after("hockey anthem"))
  moments = [(0, 0.0), (0, 0.5), (1, 0.0), (2, 0.0), (3, 0.0), (8, 0.0), (14, 0.0), (16, 0.5)]
  paced =
    moments.map(((flaps_done, phase)) => pace(dive, Playhead(flaps_done, phase: phase), rival))
  expect paced.map(it => (it.flaps_done, it.phase))
    == [(0, 0.0), (1, 0.5), (3, 0.0), (6, 0.0), (6, 0.5), (9, 0.0), (12, 0.0), (12, 0.0)]
}

test "whatever the player's words and frames, the ghost shows each of its flaps in order" (
  turns: List<(u16, Layout)>,
  frames: List<u8>,
) {
  rival = dive_after(best_dive)
  var dive = Dive(7)
  for (pick, layout) in turns {
    word = vocabulary.words[Int(pick) % vocabulary.words.size]
    if not dive.has_used(word) and not dive.is_finished() { dive.play(word, layout, [word]) }
  }

  flap_count = playback.all_flaps(dive).size
  due = rival.strokes[..min(dive.strokes.size, 8)].sum(stroke => stroke.word.size)
  var playhead = Playhead(0), ghost = Playhead(0), seen: List<Int> = [0]
  for milliseconds in frames.map(frame => F64(frame)) + List.filled(flap_count + due, 250.0) {
    playhead.advance(milliseconds, flap_count)
    ghost.follow(pace(dive, playhead, rival))
    if seen.last() != ghost.flaps_done { seen.push(ghost.flaps_done) }
  }

  expect seen == List.filled_by(due + 1, flap => flap) and ghost == Playhead(due)
}

// At the tests' five frames a second, a ghost with longer words needs a while to catch up.
fn settles_at(tab: BrowserTab, readings: [Text]) -> Bool {
  if not becomes_true(20s, () => rival_gauge(tab) == readings) { return false }
  wait(1s)
  rival_gauge(tab) == readings
}

test "the ghost swims a word for each of the player's, but not for a hint or a refusal"
    with test_tabs {
  set_time_limit(120s)
  tab = open_link(challenge_link(whole_dive))
  expect rival_gauge(tab) == ["13", "0 m", "0 of 8"]
  swim_words(tab, "water moon island")
  expect own_gauges(tab) == ["347 m", "3", "0 of 8"]
  expect rival_gauge(tab) == ["13", "636 m", "2 of 8"]

  swim_words(tab, "water")
  expect tab.is_visible("You've already used WATER in this dive.")
  tab.click("Hint")
  expect tab.value("Your word") == "stimulating" and settles_at(tab, ["13", "636 m", "2 of 8"])
  tab.click("Ribbon")
  expect tab.is_visible("Finish canyon 7 with no hints to set a record.")
  for word in whole_dive.words() { expect not tab.screen().contains(word) }

  tab.reload()
  expect tab.count(css("dialog")) == 0 and own_gauges(tab) == ["347 m", "3", "0 of 8"]
  expect rival_gauge(tab) == ["13", "636 m", "2 of 8"]
  swim_words(tab, "hockey")
  expect own_gauges(tab)[0] == "549 m" and rival_gauge(tab) == ["13", "891 m", "3 of 8"]
}

test "the ghost rests after its last word, while the player swims on" with test_tabs {
  set_time_limit(180s)
  tab = open_link(challenge_link(best_dive, hints: 8))
  shrink_for_speed(tab)
  swim_words(tab, "hockey anthem able health auburn ago indigo hill")
  expect settles_at(tab, ["16", "2,508 m", "8 of 8"]) and text_of(tab, "#eaten") == "5 of 8"
  swim_words(tab, "abbeys")
  expect rival_gauge(tab) == ["16", "2,508 m", "8 of 8"] and text_of(tab, "#eaten") == "6 of 8"
}

test "the ghost swims each word on its own layout, and leaves the player's alone" with test_tabs {
  set_time_limit(180s)
  friend = open_canyon()
  enter(friend, mixed_dive.0)
  friend.type("Keyboard layout", "Dvorak")
  enter(friend, mixed_dive.1)
  for button in ["Ribbon", "Copy challenge link"] { friend.click(button) }
  fragment = friend.copied()?.cut('#').1 else panic("no challenge")

  tab = open_link("/?canyon=8", browser: "rival")
  shrink_for_speed(tab)
  tab.type("Keyboard layout", "Colemak")
  tab.visit("/?canyon=7#{fragment}")
  depths = ["230", "467", "636", "933", "1,274", "1,603", "1,808", "2,128", "2,505"]
  for turn, word in "to it of an up we do me be".words().list() {
    enter(tab, word)
    wait(3s)
    expect rival_gauge(tab)[1] == "{depths[turn]} m"
  }

  expect rival_gauge(tab) == ["9", "2,505 m", "8 of 8"]
    and tab.value("Keyboard layout") == "colemak"
}

test "the ghost's catch is counted on its own flap, and its swim waits and ends as the player's does"
    with test_tabs {
  tab = open_link(challenge_link(whole_dive))
  enter(tab, "island")
  expect becomes_true(1s, () => own_gauges(tab)[0] == "95 m")
  tab.click("Ribbon")
  wait(2s)
  tab.click("Keep swimming")
  expect becomes_true(2s, () => own_gauges(tab)[0] == "237 m") and rival_gauge(tab)[2] == "0 of 8"
  expect becomes_true(1s, () => own_gauges(tab)[0] == "285 m") and rival_gauge(tab)[2] == "1 of 8"

  enter(tab, "water")
  tab.type("Keyboard layout", "Dvorak")
  expect rival_gauge(tab) == ["13", "467 m", "1 of 8"]
}

test "advice, hints and gauges are the same with a rival as without one" with test_tabs {
  set_time_limit(180s)
  (alone, racing) = (open_canyon(), open_link(challenge_link(whole_dive)))
  for word in "water hockey anthem illustrating".words() {
    seen = [alone, racing].map(tab => {
      tab.type("Your word", word)
      advice = advice_line(tab)
      swim_words(tab, word)
      tab.click("Hint")
      (advice, own_gauges(tab), tab.value("Your word"))
    })

    expect seen[0] == seen[1]
  }
}
