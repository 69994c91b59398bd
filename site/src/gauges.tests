import test_tabs { BrowserTab, css, wait }
import ./helpers { enter, open_canyon, swim_words }

with test_tabs

fn readings(tab: BrowserTab) -> List<Text> { tab.texts(css("dd")) }

test "the gauges count accepted words, and follow the octopus down" {
  tab = open_canyon()
  expect readings(tab) == ["0 m", "0", "0 of 8"]
  swim_words(tab, "island island fjfj to")
  expect readings(tab) == ["380 m", "2", "0 of 8"]
}

test "food is counted when the octopus is seen to reach it" {
  tab = open_canyon()
  enter(tab, "clockwise")
  wait(1s)
  expect readings(tab)[2] == "0 of 8" and tab.count(css(".lit")) == 0
  wait(1s)
  expect readings(tab)[2] == "1 of 8" and tab.count(css(".lit")) == 1
}
