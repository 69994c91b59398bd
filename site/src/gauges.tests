import test_tabs { css, wait }
import ./helpers { enter, open_canyon, own_gauges, rival_gauge, swim_words }

with test_tabs

test "the gauges count accepted words, and follow the octopus down" {
  tab = open_canyon()
  expect own_gauges(tab) == ["0 m", "0", "0 of 8"] and rival_gauge(tab) == []
  swim_words(tab, "island island fjfj to")
  expect own_gauges(tab) == ["380 m", "2", "0 of 8"] and rival_gauge(tab) == []
}

test "food is counted when the octopus is seen to reach it" {
  tab = open_canyon()
  enter(tab, "clockwise")
  wait(1s)
  expect own_gauges(tab)[2] == "0 of 8" and tab.count(css(".lit")) == 0
  wait(1s)
  expect own_gauges(tab)[2] == "1 of 8" and tab.count(css(".lit")) == 1
}
