import test_tabs { css, open_blank_tab }
import ./helpers { challenge_link, enter, open_canyon, open_link, shrink_for_speed, whole_dive }

with test_tabs

test "both screens fit a phone, whichever way it's held" {
  (width, height) = each((360, 640), (740, 360))
  tab = open_link(each("/?canyon=7", challenge_link(whole_dive)))
  tab.resize(width, height)
  for box in tab.bounding_boxes(css("button")) {
    expect box.x >= 0.0 and box.x + box.width <= F64(width) and box.y + box.height <= F64(height)
  }

  enter(tab, "responsibilities")
  tab.click("Ribbon")
  expect not tab.overflows_horizontally(css("html, .summary, section"))
}

test "Take back is beside Hint, in one row of tools that takes no more room from a phone's canyon" {
  set_time_limit(120s)
  is_touched = each(false, true)
  tab = open_blank_tab()
  if is_touched { tab.add_touch_screen() }
  tab.set_frame_rate(1)
  tab.visit("/?canyon=7")
  upright = [340, 360, 375, 384, 390, 412, 430, 472].map(width => (width, 800))
  for (width, height) in upright + [(667, 375), (740, 360), (844, 390), (1280, 800)] {
    tab.resize(width, height)
    (hint, back) = (tab.bounding_box("Hint"), tab.bounding_box("Take back"))
    row = tab.bounding_box(css(".tools"))
    expect (width, row.height) == (width, if is_touched { 44.0 } else { 32.0 })
    expect back.y == hint.y and back.x >= hint.x + hint.width and back.width >= back.height
  }
}

test "Swim doesn't cover the Y key on an upright tablet" {
  tab = open_canyon()
  tab.resize(768, 1024)
  expect not tab.bounding_box("Swim").overlaps(tab.bounding_box(css(".half button", text: "y")))
}

test "no control covers another or sticks out sideways, whatever the window's size" {
  set_time_limit(180s)
  height = each(320, 520, 521, 1024)
  tab = open_link(each("/?canyon=7", challenge_link(whole_dive)))
  bad_widths = List.filled_by(19, step => 321 + step * 40).filter(width => {
    tab.resize(width, height)
    boxes = tab.bounding_boxes(css("button, input, select"))
    any at, box in boxes {
      box.x < 0.0 or box.x + box.width > F64(width) or boxes[..at].any(other => other.overlaps(box))
    }
  })

  expect bad_widths == []
}

test "random clicks, keys and reloads break nothing" {
  set_time_limit(180s)
  tab = open_canyon()
  shrink_for_speed(tab)
  tab.set_frame_rate(1)
  enter(tab, "hockey")
  tab.run_random_steps(60)
}
