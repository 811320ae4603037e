// A position or a velocity. The drum's axle is at the origin, and y points down.
pub data Vector { x: F64 = 0.0, y: F64 = 0.0 }
pub Vector is vector

pub fn Vector.new(x: F64, y: F64) -> Vector { Vector { x, y } }

pub fn Vector.dot(self, other: Vector) -> F64 { @x * other.x + @y * other.y }
pub fn Vector.cross(self, other: Vector) -> F64 { @x * other.y - @y * other.x }
pub fn Vector.length(self) -> F64 { @dot(self).sqrt() }
pub fn Vector.distance_to(self, other: Vector) -> F64 { (other - self).length() }

// A vector of zero has no direction, and stays zero.
pub fn Vector.with_length(self, length: F64) -> Vector {
  current = @length()
  if current == 0.0 { self } else { self * (length / current) }
}

// A positive angle turns it clockwise on the screen.
pub fn Vector.rotated(self, radians: F64) -> Vector {
  (sin, cos) = (radians.sin(), radians.cos())
  Vector(@x * cos - @y * sin, @x * sin + @y * cos)
}

// The point that's this fraction of the way to `other`.
pub fn Vector.toward(self, other: Vector, fraction: F64) -> Vector {
  self + (other - self) * fraction
}

pub fn mean(vectors: [Vector]) -> Vector {
  var sum = Vector {}
  for one in vectors { sum += one }
  sum / F64(vectors.size)
}

expect Vector(3.0, 4.0).with_length(10.0) == Vector(6.0, 8.0)
expect Vector {}.with_length(10.0) == Vector {}
