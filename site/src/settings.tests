import test_tabs
import ./helpers { open_canyon, own_gauges, swim_words }

with test_tabs

test "another tab's Mute is followed at once, and its layout only after a reload" {
  set_time_limit(120s)
  (tab, other) = (open_canyon(), open_canyon())
  other.type("Keyboard layout", "Dvorak")
  other.click("Mute")
  expect tab.attribute("Mute", "aria-pressed") == "true"
  expect tab.value("Keyboard layout") == "qwerty"
  swim_words(tab, "water")
  expect own_gauges(tab)[0] == "56 m"
  tab.reload()
  expect tab.value("Keyboard layout") == "dvorak" and own_gauges(tab)[0] == "56 m"
}
