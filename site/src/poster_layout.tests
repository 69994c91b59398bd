import ./helpers { dive_after, whole_dive }
import ./vocabulary

test "of two words, the one that's further left is labeled on the left" {
  placed = labels(dive_after("water moon"))
  expect placed.map(label => (label.stroke, label.margin)) == [(1, Side.left), (0, Side.right)]
}

test "the ribbon and all its labels fit on the poster, however long the dive" {
  word_count = each(0, 1, 2, 15, 150)
  var dive = Dive(7)
  for at in 0..word_count {
    dive.play(vocabulary.words[at * 89], :qwerty, vocabulary.words)
  }

  lens = camera_for(dive)
  for flap in playback.all_flaps(dive) {
    pixel = lens.pixel_of(Vector.at(flap.pose.at))
    expect label_width < pixel.x < size.x - label_width and top < pixel.y < bottom
  }

  placed = labels(dive)
  expect placed.map(label => label.stroke).sorted() == List.filled_by(word_count, at => at)
  for at, label in placed {
    own_flaps = dive.strokes[label.stroke].flaps
    expect own_flaps.any(flap => lens.pixel_of(Vector.at(flap.pose.at)) == label.anchor)
    expect top <= label.y <= bottom
    for other in placed[..at].filter(other => other.margin == label.margin) {
      expect label.y - other.y > label.line_height - 0.001
    }
  }
}

test "a rival's ribbon fits too, though it goes much further, and the labels move with the view" {
  (dive, rival) = (dive_after("water moon"), dive_after(whole_dive))
  lens = camera_for(dive, rival: rival)
  for flap in playback.all_flaps(dive) + playback.all_flaps(rival) {
    pixel = lens.pixel_of(Vector.at(flap.pose.at))
    expect label_width < pixel.x < size.x - label_width and top < pixel.y < bottom
  }

  for label in labels(dive, rival: rival) {
    own_flaps = dive.strokes[label.stroke].flaps
    expect own_flaps.any(flap => lens.pixel_of(Vector.at(flap.pose.at)) == label.anchor)
  }
}
