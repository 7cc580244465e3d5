// A position or a velocity, with y pointing down as it does on a canvas.
pub data Vector { x: F64 = 0.0, y: F64 = 0.0 }
pub Vector is vector

pub fn Vector.new(x: F64, y: F64) -> Vector { Vector { x, y } }

pub fn Vector.dot(self, other: Vector) -> F64 { @x * other.x + @y * other.y }
pub fn Vector.length(self) -> F64 { @dot(self).sqrt() }

// A vector of zero has no direction, and stays zero.
pub fn Vector.direction(self) -> Vector {
  if @length() == 0.0 { self } else { self / @length() }
}

// A quarter turn clockwise.
pub fn Vector.across(self) -> Vector { Vector(-@y, @x) }

pub fn Vector.turned(self, radians: F64) -> Vector {
  self * radians.cos() + @across() * radians.sin()
}

pub fn Vector.toward(self, other: Vector, share: F64) -> Vector { self + (other - self) * share }
