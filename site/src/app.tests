import test_tabs { css, open_tab, wait }

test "the canyon has water in the middle and rock at the sides" with test_tabs {
  tab = open_tab("/")
  wait(100ms)
  expect tab.color_at(css("#stage"), 640.0, 400.0).b > 80
  expect tab.color_at(css("#stage"), 10.0, 400.0).b < 50
}
