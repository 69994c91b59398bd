import ./vector { Vector }

// What part of the canyon a picture shows. `size` is in pixels, and `scale` in pixels to a meter.
pub data Camera { center: Vector, scale: F64, size: Vector }

// The closest view that has all the subjects in it, with `margin` meters around them, and that
// covers at least `least` meters each way.
pub fn Camera.framing(subjects: [Vector], size: Vector, margin: Vector, least: Vector) -> Camera {
  var low = subjects[0], high = subjects[0]
  for subject in subjects {
    low = Vector(min(low.x, subject.x), min(low.y, subject.y))
    high = Vector(max(high.x, subject.x), max(high.y, subject.y))
  }

  span = high - low + margin * 2.0
  scale = min(size.x / max(span.x, least.x), size.y / max(span.y, least.y))
  Camera { center: low.toward(high, 0.5), scale, size }
}

pub fn Camera.toward(self, goal: Camera, share: F64) -> Camera {
  scale = @scale + (goal.scale - @scale) * share
  Camera { center: @center.toward(goal.center, share), scale, size: goal.size }
}

// The same view of a layer that's further off, and so looks smaller and moves less.
pub fn Camera.receded(self, factor: F64) -> Camera { Camera { ..self, scale: @scale * factor } }

pub fn Camera.top_left(self) -> Vector { @center - @size / (2.0 * @scale) }
pub fn Camera.bottom_right(self) -> Vector { @center + @size / (2.0 * @scale) }
pub fn Camera.pixel_of(self, place: Vector) -> Vector { (place - @top_left()) * @scale }

const marker_inset = 30.0

// Something at the picture's edge, which points along `way`. These are in pixels.
pub data Marker { at: Vector, way: Vector }

// The marker for a place that's out of view. It stays below the top `covered` pixels.
pub fn Camera.marker_for(self, place: Vector, covered: F64) -> Marker? {
  pixel = @pixel_of(place)
  if 0.0 <= pixel.x <= @size.x and 0.0 <= pixel.y <= @size.y { return none }

  // It's where a line from the middle to that place leaves the room that's clear.
  middle = Vector(@size.x, @size.y + covered) / 2.0
  room = Vector(@size.x, @size.y - covered) / 2.0 - Vector(marker_inset, marker_inset)
  line = pixel - middle
  at = middle + line / max(line.x.abs() / room.x, line.y.abs() / room.y)
  Marker { at, way: line.direction() }
}
