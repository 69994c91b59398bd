import test_tabs { BrowserTab, css }
import ./helpers {
  best_dive, challenge_link, enter, is_on_screen, open_phone, swim_words, whole_dive,
}

with test_tabs

// What keeps someone from playing in a window of this size, if anything does.
fn faults(tab: BrowserTab, width: Int, height: Int) -> List<Text> {
  var found = List<Text>()
  canyon = tab.bounding_box(css("#stage"))
  if canyon.height < 140.0 { found.push("{canyon.height} px of canyon") }
  panels = tab.bounding_boxes(css("#readings, aside, .helm"))
  if panels.any(panel => panel.overlaps(canyon)) { found.push("the canyon is covered") }
  controls = tab.bounding_boxes(css("button, input, select"))
  if not (controls + panels + [canyon]).all(box => is_on_screen(box, width, height)) {
    found.push("something is off the screen")
  }

  found
}

test "a small phone shows 140 pixels of canyon and every key, with or without a rival" {
  set_time_limit(120s)
  (width, height) = each((375, 553), (320, 568))
  is_racing = each(true, false)
  tab = open_phone(if is_racing { challenge_link(whole_dive) } else { "/?canyon=7" }, width, height)
  expect tab.bounding_boxes(css(".half button")).size == 26
  expect ["Swim", "Hint", "Take back", "Ribbon", "Delete a letter"].all(it => tab.is_visible(it))
  expect tab.is_visible("Stop racing") == is_racing
  expect faults(tab, width, height) == []
  expect tab.has_text(css("aside"), "golden ring") and tab.is_visible("moon spins the other")

  // The title has one line.
  expect tab.bounding_box(css("h1")).height < 24.0

  tab.type("Your word", "responsibilities")
  expect faults(tab, width, height) == []
  swim_words(tab, "hockey")
  expect faults(tab, width, height) == []
}

// The sizes are on both sides of each one at which the styles change.
test "any upright phone from 320 by 553 has that room, with two lines of advice and long figures" {
  set_time_limit(180s)
  has_words = each(false, true)
  tab = open_phone(challenge_link(best_dive, hints: 1000), 320, 553)
  if has_words {
    enter(tab, "hockey anthem able health auburn ago indigo hill")
    tab.reload()
  }

  tab.type("Your word", "mwmwmwmwmwmwmwmw")
  for width in [320, 359, 360, 375, 420, 540] {
    for height in [553, 639, 640, 699, 700] {
      tab.resize(width, height)
      expect (width, height, faults(tab, width, height)) == (width, height, [])
    }
  }
}
