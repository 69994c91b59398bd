import codec
import crc
import test_tabs { BoundingBox, BrowserTab, TestColor, css, open_blank_tab, wait }
import ./dive { Dive }
import ./vocabulary

// The tests dive in canyon 7, where the krill begins at (151, 300).
pub fn dive_after(words: Str) -> Dive {
  var dive = Dive(7)
  for word in words.words() { dive.play(word, :qwerty, vocabulary.words) }
  dive
}

// These words catch all the food there.
pub const whole_dive =
  "hockey anthem able health auburn ago indigo hill abbeys chapel ace injury hides"

// So do these, each of which is the hint for its turn.
pub const best_dive =
  "illustrating intelligent prioritizing immediately applauded component accepting neighbor"

// And so do these, if the layout changes from QWERTY to Dvorak between the two parts.
pub const mixed_dive =
  ("hockey anthem able", "beehive enveloping abdomens bleaker abruptly introductions")

// These finish canyon 8.
pub const eighth_canyon_dive = "prediction improvement unfortunately hi implemented helicopters implementing beautifully department"

// A challenge's code as README.md gives it, for any line at all.
pub fn sealed(line: Str) -> Text { "{codec.base64_url(line)}.{crc.crc32(0, line).hex(8)}" }

pub fn played_on(layout: Str, words: Str) -> Text {
  words.words().list().map(word => "{word}:{layout}").join(" ")
}

pub fn challenge_code(words: Str, hints: Int = 0) -> Text {
  sealed("7 {hints} {played_on("qwerty", words)}")
}

pub fn challenge_link(words: Str, hints: Int = 0) -> Text {
  "/?canyon=7#challenge={challenge_code(words, hints: hints)}"
}

pub fn open_link(link: Str, browser: Str = "tab") -> BrowserTab {
  tab = open_blank_tab(browser: browser)
  tab.set_frame_rate(5)
  tab.visit(link)
  tab
}

pub fn open_canyon() -> BrowserTab { open_link("/?canyon=7") }

pub fn open_phone(link: Str, width: Int, height: Int) -> BrowserTab {
  tab = open_blank_tab()
  tab.add_touch_screen()
  tab.set_frame_rate(5)
  tab.resize(width, height)
  tab.visit(link)
  tab
}

// Every frame has to be painted, so a long test runs much faster in a small window.
pub fn shrink_for_speed(tab: BrowserTab) { tab.resize(400, 700) }

pub fn is_on_screen(box: BoundingBox, width: Int, height: Int) -> Bool {
  0.0 <= box.x <= F64(width) - box.width and 0.0 <= box.y <= F64(height) - box.height
}

// Types each word and presses Enter, without waiting for it to be swum.
pub fn enter(tab: BrowserTab, words: Str) {
  for word in words.words() {
    tab.type("Your word", word)
    tab.press("enter")
  }
}

// Enters the words that finish the dive, and goes to its ribbon without waiting.
pub fn finish(tab: BrowserTab, words: Str) {
  enter(tab, words)
  tab.click("Ribbon")
  expect text_of(tab, "h1") == "A well-fed octopus"
}

// Enters the words, and waits until they've been swum.
pub fn swim_words(tab: BrowserTab, words: Str) {
  enter(tab, words)
  wait(200ms * (words.size + 2))
}

pub fn text_of(tab: BrowserTab, selector: Str) -> Text { tab.texts(css(selector)).join("") }

pub fn poster_caption(tab: BrowserTab) -> Text { tab.name_of(css("#poster")) }

pub fn logbook_rows(tab: BrowserTab) -> List<Text> { tab.texts(css("tbody tr")) }

// The line under the field.
pub fn advice_line(tab: BrowserTab) -> Text { text_of(tab, ".helm [role=status]") }

// The player's depth, words and food, as in ["56 m", "1", "0 of 8"].
pub fn own_gauges(tab: BrowserTab) -> List<Text> { tab.texts(css("header dd")) }

// The rival's score, depth and food, or nothing if there's no race.
pub fn rival_gauge(tab: BrowserTab) -> List<Text> { tab.texts(css(".rival dd")) }

// Which dive is being steered.
pub data Standing { canyon: Int, words: Int, rival_score: Int? = none }

pub fn standing(tab: BrowserTab) -> Standing {
  Standing {
    canyon: number_in(text_of(tab, "hgroup p").strip_prefix("Canyon ") else panic("no canyon")),
    words: number_in(own_gauges(tab)[1]),
    rival_score: rival_gauge(tab).first().map(score => number_in(score)),
  }
}

fn number_in(text: Str) -> Int { text.to_int() else panic("not a number") }

// Watches each frame for a while, and lists the keys that light up and their sides, as in
// "Lf Ri Rn". A doubled letter is listed twice, since the depth tells its flaps apart.
pub fn flaps_seen(tab: BrowserTab, watch: Duration = 2400ms) -> Text {
  var seen = List<(Text, Text)>()
  for _ in 0..watch.ms() / 100 {
    left = tab.texts(css(".half.fin-left .flapping")).map(letter => "L{letter}")
    right = tab.texts(css(".half.fin-right .flapping")).map(letter => "R{letter}")
    now = ((left + right).join(""), text_of(tab, "#depth"))
    if not now.0.is_empty() and seen.last() != now { seen.push(now) }
    wait(100ms)
  }

  seen.map(((key, _)) => key).join(" ")
}

// Which of the page's colors a pixel has.
pub fn tint(color: TestColor) -> Text {
  TestColor { r, g, b, .. } = color
  if r > 220 and g > 190 and b < 150 { return "gold" }
  if r > 140 and r > g + 50 { return "coral" }
  if g > 140 and g > r + 50 { "aqua" } else { "dark" }
}
