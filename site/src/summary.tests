import test_tabs { BrowserTab, TestColor, becomes_true, css, wait }
import ./band
import ./camera { Camera }
import ./helpers {
  best_dive, challenge_link, dive_after, enter, finish, open_canyon, open_link, poster_caption,
  rival_gauge, shrink_for_speed, text_of, tint, whole_dive,
}
import ./vector { Vector }

with test_tabs

test "the last catch ends the dive, and its words and figures are listed" {
  set_time_limit(180s)
  tab = open_canyon()
  tab.resize(500, 700)
  enter(tab, whole_dive)
  enter(tab, "moon")
  expect tab.is_visible("That's the last of the food.") and not tab.is_visible(css("#poster"))
  wait(16s)
  expect tab.texts(css("h1")) == ["A well-fed octopus"]
  expect poster_caption(tab) == "Canyon 7 · 8 of 8 eaten · 13 words · 0 hints"
  expect tab.texts(css(".word")).join(" ") == whole_dive
  expect tab.texts(css("li"))[..3]
    == ["hockey caught the krill", "anthem", "able caught the sea butterfly"]
  expect not tab.is_visible("Keep swimming")

  // Someone who's still typing mustn't lose the ribbon.
  for key in ["a", "space", "enter"] { tab.press(key) }
  expect tab.is_visible(css("#poster"))
}

test "the ribbon can be seen partway, and the dive then goes on" {
  tab = open_canyon()
  expect tab.is_disabled("Ribbon")
  tab.click("Hint")
  tab.click("Hint")
  enter(tab, "water")
  tab.click("Hint")
  enter(tab, "moon sea")
  tab.type("Your word", "isl")
  tab.click("Ribbon")
  expect tab.texts(css("dl div")) == ["Words 3", "Hints 2", "Left flaps 8", "Right flaps 4"]
  tab.click("Keep swimming")
  expect tab.value("Your word") == "isl" and tab.is_focused("Your word")
}

test "the poster draws each letter in the color of its fin, and can be saved" {
  set_time_limit(120s)
  tab = open_canyon()
  enter(tab, "hockey anthem")
  tab.click("Ribbon")

  dive = dive_after("hockey anthem")
  shrink = tab.bounding_box(css("#poster")).width / poster_layout.size.x
  tints = band.pieces(dive).map(piece => {
    edge = piece.center() + piece.rungs[4].across
    pixel = poster_layout.camera_for(dive).pixel_of(edge) * shrink
    tint(tab.color_at(css("#poster"), pixel.x, pixel.y))
  })

  expect tints.join(" ") == "aqua aqua coral aqua coral aqua coral aqua coral aqua coral aqua"

  // Chromium encodes the picture in real time, while the page's clock skips ahead, so one long wait
  // is over at once. Each of these short ones takes a few real milliseconds.
  tab.click("Save picture")
  expect any _ in 0..20_000 { becomes_true(10s, () => tab.downloads().size == 1) }
  expect tab.downloads()[0].name == "canyon-7.png" and tab.downloads()[0].body[1..4] == "PNG".bytes
}

// The colors along a level line, which is measured in the poster's own pixels.
fn colors_along(tab: BrowserTab, from: Vector, length: Int) -> List<TestColor> {
  shrink = tab.bounding_box(css("#poster")).width / poster_layout.size.x
  List.filled_by(length / 2, step => {
    tab.color_at(css("#poster"), (from.x + F64(step * 2)) * shrink, from.y * shrink)
  })
}

test "the poster has a letter on each piece of the ribbon, and each word's colors in a margin" {
  set_time_limit(120s)
  tab = open_canyon()
  enter(tab, "hockey anthem water")
  tab.click("Ribbon")

  dive = dive_after("hockey anthem water")
  for piece in band.pieces(dive) {
    center = poster_layout.camera_for(dive).pixel_of(piece.center())
    colors = colors_along(tab, center - Vector(14.0, 0.0), 28)
    expect colors.any(color => color.r > 235 and color.g > 235 and color.b > 235)
  }

  // Neighboring letters of one color count as one stripe.
  stripes = poster_layout.labels(dive).sorted_by(label => label.stroke).map(label => {
    left = if label.margin == :left { 36.0 } else { poster_layout.size.x - 156.0 }
    var seen = List<Text>()
    for color in colors_along(tab, Vector(left, label.y), 120).map(tint) {
      if color != "dark" and seen.last() != color { seen.push(color) }
    }

    seen.join(" ")
  })

  expect stripes == ["aqua coral aqua coral aqua", "coral aqua coral aqua coral aqua", "coral"]
}

test "a word is listed with the sides that it was played on" {
  tab = open_canyon()
  enter(tab, "water")
  tab.type("Keyboard layout", "Dvorak")
  enter(tab, "waters")
  tab.click("Ribbon")
  expect tab.texts(css(".word .fin-left")).join("") == "waterae"
}

fn listed(tab: BrowserTab, label: Str) -> Text {
  tab.texts(css("ol[aria-label=\"{label}\"] .word")).join(" ")
}

test "a race is lost by hints, drawn on equal scores, and won on the lower" {
  set_time_limit(240s)
  tab = open_link(challenge_link(whole_dive))
  shrink_for_speed(tab)
  for word in best_dive.words() {
    tab.click("Hint")
    expect tab.value("Your word") == word
    tab.press("enter")
  }

  tab.click("Ribbon")
  expect text_of(tab, ".outcome h2") == "You lose, 16 to 13"
  expect tab.is_visible("Finish canyon 7 with no hints to set a record.")
  tab.click("Dive again")
  finish(tab, whole_dive)
  expect text_of(tab, ".outcome h2") == "It's a draw, 13 to 13"

  tab.click("Dive again")
  enter(tab, best_dive)
  expect becomes_true(20s, () => rival_gauge(tab)[2] == "5 of 8")
  wait(2s)
  expect text_of(tab, ".outcome h2") == "You win, 8 to 13"
  expect tab.is_visible("Your best in canyon 7 is 8 words.")
  expect listed(tab, "Your words") == best_dive and listed(tab, "The rival's words") == whole_dive

  tab.click("Copy challenge link")
  expect tab.copied()?.ends_with(challenge_link(best_dive)) == true
  expect tab.is_visible("Copied. Whoever opens it races your ghost.")
  tab.click("Copy canyon link")
  expect tab.copied()?.ends_with("/?canyon=7") == true
  expect tab.is_visible("Copied. Whoever opens it dives in the same canyon.")
}

test "the rival's hints count against it, and the dive that's kept is the player's alone" {
  set_time_limit(120s)
  tab = open_link(challenge_link(best_dive, hints: 8))
  finish(tab, whole_dive)
  tab.reload()
  expect poster_caption(tab) == "Canyon 7 · 8 of 8 eaten · 13 words · 0 hints · You win, 13 to 16"
  expect tab.is_visible("Your best in canyon 7 is 13 words.")
  tab.resize(321, 640)
  expect not tab.overflows_horizontally(css("html, .summary, section"))
  for button in ["Logbook", "See ribbon"] { tab.click(button) }
  expect tab.texts(css(".word")).join(" ") == whole_dive and tab.texts(css("h2")) == []
}

// Whether a letter shows at the middle of each piece of the rival's ribbon that's clear of the
// player's, and whether the result is written in gold.
fn race_on_poster(tab: BrowserTab, dive: Dive, rival: Dive, lens: Camera) -> (Set<Bool>, Bool) {
  own = band.pieces(dive).map(piece => piece.center())
  clear = band.pieces(rival)
    .map(piece => piece.center())
    .filter(center => own.all(other => (other - center).length() > 90.0))

  letters = clear.map(center => {
    colors = colors_along(tab, lens.pixel_of(center) - Vector(6.0, 0.0), 12)
    colors.any(color => color.r > 120 and color.g > 120)
  })

  (Set.of(letters), colors_along(tab, Vector(40.0, 1268.0), 120).map(tint).has("gold"))
}

test "the picture has the rival's whole ribbon and the result, until Stop racing" {
  set_time_limit(180s)
  (dive, rival) = (dive_after(best_dive), dive_after(whole_dive))
  tab = open_link(challenge_link(whole_dive))
  tab.set_reduced_motion(true)
  finish(tab, best_dive)
  lens = poster_layout.camera_for(dive, rival: rival)
  expect race_on_poster(tab, dive, rival, lens) == (Set.of([true]), true)

  tab.click("Stop racing")
  expect race_on_poster(tab, dive, rival, lens) == (Set.of([false]), false)
  expect tab.texts(css("h2")) == [] and tab.texts(css(".word")).join(" ") == best_dive
}

test "an unfinished dive's picture is the same with a rival as without one" {
  set_time_limit(120s)
  pictures = ["/?canyon=7", challenge_link(whole_dive)].map(link => {
    tab = open_link(link)
    enter(tab, "island water")
    tab.click("Ribbon")
    expect tab.texts(css("h2")) == [] and tab.texts(css(".word")) == ["island", "water"]
    colors_along(tab, Vector(550.0, 640.0), 300)
  })

  expect pictures[0] == pictures[1]
}
