// The code that carries a finished dive in a link. README.md gives its form.
import codec
import crc
import ./canyon { CanyonNumber }
import ./dive { Dive }
import ./keyboard { Layout }
import ./rival { Rival }
import ./saved_dive { SavedRival, SavedWord }

pub fn code_of(dive: Dive, hints: Size) -> Text {
  words = dive.strokes.map(stroke => "{stroke.word}:{stroke.layout.name}")
  line = "{dive.canyon.number} {hints} {words.join(" ")}"
  "{codec.base64_url(line)}.{crc.crc32(0, line).hex(8)}"
}

pub fn rival_in(code: Str, canyon: CanyonNumber, vocabulary: [Text]) -> Rival? {
  claim if result is some(rival) {
    rival.dive.canyon.number == canyon and code_of(rival.dive, rival.hints) == code
  }

  rival = try Rival.from_saved(try parse(code), canyon, vocabulary)

  // Writing the code again checks all that `parse` skips, which includes the canyon and the CRC.
  if code_of(rival.dive, rival.hints) == code { rival } else { none }
}

fn parse(code: Str) -> SavedRival? {
  bytes = try codec.from_base64(code.cut('.').0)
  fields = (try bytes.utf8()).words().list()
  hints = try (try fields.get(1)).to_int()
  var words = List<SavedWord>()
  for field in fields[2..] {
    (word, layout) = field.cut(':')
    words.push(SavedWord { word, layout: try Layout.from_name(try layout) })
  }

  SavedRival { words, hints }
}
