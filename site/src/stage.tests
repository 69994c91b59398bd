import test_tabs { BrowserTab, TestColor, becomes_true, css, wait }
import ./helpers { challenge_link, dive_after, enter, open_canyon, swim_words, tint, whole_dive }

with test_tabs

// The color at a place in the canyon, when the view is 600 m high and centered on `center`.
fn color_at(tab: BrowserTab, center: (F64, F64), x: F64, y: F64) -> TestColor {
  box = tab.bounding_box(css("#stage"))
  scale = box.height / 600.0
  across = box.width / 2.0 + (x - center.0) * scale
  tab.color_at(css("#stage"), across, box.height / 2.0 + (y - center.1) * scale)
}

fn tint_at(tab: BrowserTab, center: (F64, F64), x: F64, y: F64) -> Text {
  tint(color_at(tab, center, x, y))
}

// The view starts halfway between the octopus at (0, 0) and the krill at (151, 300).
const first_view = (75.5, 150.0)

fn open_still_canyon() -> BrowserTab {
  tab = open_canyon()
  tab.set_reduced_motion(true)
  wait(400ms)
  tab
}

test "the left fin is coral, the right is aqua, and the food is where the rules have it" {
  tab = open_still_canyon()
  expect tint_at(tab, first_view, -40.0, -64.0) == "coral"
  expect tint_at(tab, first_view, 40.0, -64.0) == "aqua"
  expect tint_at(tab, first_view, 151.0, 293.0) == "gold"
}

test "the preview has a bead for each letter, which fills once they make a word" {
  tab = open_still_canyon()
  beads = [(8.0, 47.0), (8.0, 95.0), (16.0, 142.0), (16.0, 190.0), (24.0, 237.0), (24.0, 285.0)]
  tab.type("Your word", "islan")
  wait(400ms)
  expect tint_at(tab, first_view, 16.0, 200.0) == "dark"
  tab.type("Your word", "island")
  wait(400ms)
  tints = beads.map(((x, y)) => tint_at(tab, first_view, x, y + 10.0))
  expect tints == ["aqua", "coral", "aqua", "coral", "aqua", "coral"]
}

test "the octopus ends where the preview did, and the food drifts" {
  tab = open_still_canyon()
  swim_words(tab, "island")
  krill = Vector.at((dive_after("island").food() else panic("no food")).at)
  view = ((24.0 + krill.x) / 2.0, (285.0 + krill.y) / 2.0)
  expect tint_at(tab, view, 24.0 - 40.0, 285.0 - 64.0) == "coral"
  expect tint_at(tab, view, 24.0 + 40.0, 285.0 - 64.0) == "aqua"
  expect tint_at(tab, view, krill.x, krill.y - 7.0) == "gold"
  expect tint_at(tab, view, 151.0, 293.0) != "gold"
}

// The krill's eddy goes from (179, 272), through (151, 300), to (157, 330).
test "the arrow ends where the food will drift to, and not where it came from" {
  tab = open_still_canyon()
  expect color_at(tab, first_view, 157.0, 330.0).r > 150
  expect color_at(tab, first_view, 179.0, 272.0).r < 100
}

test "the wake has a letter for each flap, but only once it's been swum" {
  tab = open_still_canyon()
  enter(tab, "island")
  wait(400ms)

  // The octopus has made two flaps, to (8, 95). Finding the krill shows that this is the view.
  expect tint_at(tab, (79.5, 197.5), 151.0, 293.0) == "gold"
  expect wake_seen(tab, (79.5, 197.5)) == ""
  wait(2s)
  expect wake_seen(tab, (90.5, 307.5)) == "aqua coral"
}

// The colors of ISLAND's L and A, if they're in the wake.
fn wake_seen(tab: BrowserTab, view: (F64, F64)) -> Text {
  letters = [142.0, 190.0].filter_map(y => {
    List.filled_by(20, x => tint_at(tab, view, F64(x + 6), y)).first_where(name => name != "dark")
  })

  letters.join(" ")
}

test "taking back a word puts the octopus and the food back, and leaves none of its wake" {
  set_time_limit(120s)
  tab = open_still_canyon()
  swim_words(tab, "island")
  expect wake_seen(tab, (90.5, 307.5)) == "aqua coral"
  tab.click("Take back")
  tab.press("escape")
  wait(400ms)
  expect wake_seen(tab, first_view) == ""
  expect tint_at(tab, first_view, -40.0, -64.0) == "coral"
  expect tint_at(tab, first_view, 40.0, -64.0) == "aqua"
  expect tint_at(tab, first_view, 151.0, 293.0) == "gold"
}

test "halfway through a left-hand letter, the left fin is down and the right is still up" {
  tab = open_still_canyon()
  tab.set_frame_rate(10)
  enter(tab, "to")

  // The octopus is then at (-4, 23.5), and has turned 5°.
  view = (73.5, 161.75)
  expect becomes_true(400ms, () => tint_at(tab, view, -47.0, -5.0) == "coral")
  expect tint_at(tab, view, 41.0, -37.0) == "aqua" and tint_at(tab, view, 50.0, 3.0) == "dark"
}

test "each letter of two queued words is seen to beat its own fin, in turn and in its place" {
  set_time_limit(120s)
  tab = open_still_canyon()
  tab.set_frame_rate(10)
  enter(tab, "to it")

  // Halfway through each flap: the octopus's place and heading, the krill's place, and what shows
  // where the left and the right fin would be if they were down.
  halfway = [
    (Vector(-4.0, 23.5), -5.0, Vector(151.0, 300.0), "coral dark"),
    (Vector(-8.0, 71.0), -5.0, Vector(151.0, 300.0), "dark aqua"),
    (Vector(-4.0, 118.5), 5.0, Vector(157.0, 330.0), "dark aqua"),
    (Vector(0.0, 166.0), 5.0, Vector(157.0, 330.0), "coral dark"),
  ]

  for (octopus, degrees, krill, lowered) in halfway {
    (view, ahead) = (octopus.toward(krill, 0.5), Vector.along(degrees.to_radians()))
    fins = [45.0, -45.0].map(left => octopus + ahead.turned() * left - ahead * 25.0)
    expect becomes_true(400ms, () => {
      fins.map(fin => tint_at(tab, (view.x, view.y), fin.x, fin.y)).join(" ") == lowered
    })
  }
}

test "the preview follows a change of layout" {
  tab = open_still_canyon()
  tab.type("Your word", "water")
  wait(400ms)
  expect tint_at(tab, first_view, 24.0, 247.0) == "dark"
  tab.type("Keyboard layout", "Dvorak")
  wait(400ms)
  expect tint_at(tab, first_view, 24.0, 247.0) == "aqua"
}

test "the ring closes only for a word that can be played and would catch the food" {
  tab = open_still_canyon()

  // The first two have the same path, which ends 71 m from the krill.
  for (word, is_closed) in [("hockey", true), ("hockeu", false), ("island", false)] {
    tab.type("Your word", word)
    wait(400ms)
    ring = List.filled_by(6, at => Vector(151.0, 300.0) + Vector.along(F64(at) * 0.05) * 76.0)
    expect ring.all(place => tint_at(tab, first_view, place.x, place.y) == "gold") == is_closed
  }
}

// Two tabs swim the same words, and the first has a rival.
fn with_and_without_ghost(words: Str) -> (BrowserTab, BrowserTab) {
  (racing, alone) = (open_still_canyon(), open_still_canyon())
  racing.visit(challenge_link(whole_dive))
  for tab in [racing, alone] { swim_words(tab, words) }
  wait(3s)
  (racing, alone)
}

// The view is halfway between the octopus and the food, whatever the ghost does.
fn view_after(words: Str) -> (F64, F64) {
  dive = dive_after(words)
  middle = Vector.at(dive.pose().at).toward(Vector.at((dive.food() else panic("no food")).at), 0.5)
  (middle.x, middle.y)
}

test "the ghost is pale and where its player was, and its wake is faint and has no letters" {
  set_time_limit(120s)
  (racing, alone) = with_and_without_ghost("water")
  (view, rival) = (view_after("water"), dive_after("hockey anthem"))
  path = band.pieces(rival).map(piece => piece.center())
  added_red = [Vector.at(rival.strokes[0].flaps[5].pose.at), path[2], path[8]].map(place => {
    List.filled_by(9, step => {
      x = place.x + F64(2 * step - 8)
      color_at(racing, view, x, place.y).r - color_at(alone, view, x, place.y).r
    })
  })

  // These are the ghost, the wake of HOCKEY's C, and where ANTHEM has yet to go.
  expect added_red[0].all(red => red > 40)
  expect added_red[1].all(red => 12 < red < 35)
  expect added_red[2].all(red => red < 12)
  krill = Vector.at((dive_after("water").food() else panic("no food")).at)
  expect tint_at(racing, view, krill.x, krill.y - 7.0) == "gold"
}

test "a marker at the bottom points to a ghost that's far below, and there's none while it's in view" {
  set_time_limit(120s)
  (words, is_marked) = each(("water", false), ("water moon to it", true))
  (racing, _) = with_and_without_ghost(words)
  box = racing.bounding_box(css("#stage"))
  is_found = any step in -40..40 {
    color = racing.color_at(css("#stage"), box.width / 2.0 + F64(step * 4), box.height - 32.0)
    color.r > 150 and color.b > 220
  }

  expect is_found == is_marked
}
