import ./vector { Vector }

// What part of the canyon a picture shows. `size` is in pixels, and `scale` in pixels to a meter.
pub data Camera { center: Vector, scale: F64, size: Vector }

// The closest view that has all the subjects in it, with `margin` meters around them, and that
// covers at least `least` meters each way.
pub fn Camera.framing(subjects: [Vector], size: Vector, margin: Vector, least: Vector) -> Camera {
  var low = subjects[0], high = subjects[0]
  for subject in subjects {
    low = Vector(min(low.x, subject.x), min(low.y, subject.y))
    high = Vector(max(high.x, subject.x), max(high.y, subject.y))
  }

  span = high - low + margin * 2.0
  scale = min(size.x / max(span.x, least.x), size.y / max(span.y, least.y))
  Camera { center: low.toward(high, 0.5), scale, size }
}

pub fn Camera.toward(self, goal: Camera, share: F64) -> Camera {
  scale = @scale + (goal.scale - @scale) * share
  Camera { center: @center.toward(goal.center, share), scale, size: goal.size }
}

// The same view of a layer that's further off, and so looks smaller and moves less.
pub fn Camera.receded(self, factor: F64) -> Camera { Camera { ..self, scale: @scale * factor } }

pub fn Camera.top_left(self) -> Vector { @center - @size / (2.0 * @scale) }
pub fn Camera.bottom_right(self) -> Vector { @center + @size / (2.0 * @scale) }
pub fn Camera.pixel_of(self, place: Vector) -> Vector { (place - @top_left()) * @scale }
