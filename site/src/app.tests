import test_tabs { css }
import ./helpers { enter, open_canyon }

with test_tabs

test "both screens fit a phone, whichever way it's held" {
  (width, height) = each((360, 640), (740, 360))
  tab = open_canyon()
  tab.resize(width, height)
  for box in tab.bounding_boxes(css("button")) {
    expect box.x >= 0.0 and box.x + box.width <= F64(width) and box.y + box.height <= F64(height)
  }

  enter(tab, "responsibilities")
  tab.click("Ribbon")
  expect not tab.overflows_horizontally(css("html, .summary, section"))
}

test "Swim doesn't cover the Y key on an upright tablet" {
  tab = open_canyon()
  tab.resize(768, 1024)
  expect not tab.bounding_box("Swim").overlaps(tab.bounding_box(css(".half button", text: "y")))
}

test "random clicks, keys and reloads break nothing" {
  set_time_limit(180s)
  tab = open_canyon()
  tab.resize(400, 700)
  tab.set_frame_rate(1)
  enter(tab, "hockey")
  tab.run_random_steps(60)
}
