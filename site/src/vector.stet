import ./canyon { Point }

// A place in a picture. Unlike the rules' Point, it can be between whole meters.
pub data Vector { x: F64 = 0.0, y: F64 = 0.0 }
pub Vector is vector

pub fn Vector.new(x: F64, y: F64) -> Vector { Vector { x, y } }
pub fn Vector.at(point: Point) -> Vector { Vector(F64(point.x), F64(point.y)) }

pub fn Vector.length(self) -> F64 { (@x * @x + @y * @y).sqrt() }

// A vector of zero has no direction, and stays zero.
pub fn Vector.direction(self) -> Vector {
  if @length() == 0.0 { self } else { self / @length() }
}

pub fn Vector.toward(self, other: Vector, share: F64) -> Vector { self + (other - self) * share }

// The same length, at a right angle.
pub fn Vector.turned(self) -> Vector { Vector(-@y, @x) }

// One meter along a heading that's given in radians.
pub fn Vector.along(angle: F64) -> Vector { Vector(angle.sin(), angle.cos()) }
