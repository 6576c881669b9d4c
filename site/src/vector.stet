import math { pi, tau }

// A place or a movement in the plane, with y pointing down. Angles are in radians, clockwise.
pub data Vector { x: F64 = 0.0, y: F64 = 0.0 }
pub Vector is vector

pub fn xy(x: F64, y: F64) -> Vector { Vector { x, y } }
pub fn along(angle: F64) -> Vector { xy(angle.cos(), angle.sin()) }

pub fn Vector.length(self) -> F64 { (@x * @x + @y * @y).sqrt() }
pub fn Vector.distance_to(self, other: Vector) -> F64 { (other - self).length() }
pub fn Vector.angle(self) -> F64 { @y.atan2(@x) }
pub fn Vector.dot(self, other: Vector) -> F64 { @x * other.x + @y * other.y }
pub fn Vector.cross(self, other: Vector) -> F64 { @x * other.y - @y * other.x }
pub fn Vector.mix(self, other: Vector, share: F64) -> Vector { self + (other - self) * share }

// The same direction at another length. A vector of zero has no direction, and stays zero.
pub fn Vector.with_length(self, length: F64) -> Vector {
  if @length() == 0.0 { self } else { self * (length / @length()) }
}

pub fn Vector.limited_to(self, length: F64) -> Vector { @with_length(min(@length(), length)) }

pub fn Vector.rotated(self, angle: F64) -> Vector {
  unit = along(angle)
  xy(@x * unit.x - @y * unit.y, @x * unit.y + @y * unit.x)
}

// The shorter way to turn from one angle to another.
pub fn turn_between(from: F64, to: F64) -> F64 { (to - from + pi).floor_mod(tau) - pi }

expect xy(1.0, 1.0).distance_to(xy(4.0, 5.0)) == 5.0
expect xy(0.0, 0.0).with_length(3.0) == xy(0.0, 0.0)
expect xy(2.0, 0.0).rotated(pi / 2.0).distance_to(xy(0.0, 2.0)) < 1e-9
expect turn_between(3.0, -3.0).is_near(tau - 6.0, 1e-9)
