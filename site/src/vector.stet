// Inexact geometry, for carving caves, steering and drawing. No rule is decided with it.
import ./geometry { Point }

pub data Vector { x: F64 = 0.0, y: F64 = 0.0 }
pub Vector is vector

pub fn Vector.at(point: Point) -> Vector { Vector { x: F64(point.x), y: F64(point.y) } }

pub fn Vector.heading(angle: F64) -> Vector { Vector { x: angle.cos(), y: angle.sin() } }

pub fn Vector.rounded(self) -> Point {
  Point { x: @x.round().to_int_clamped(-3300, 3300), y: @y.round().to_int_clamped(-3300, 3300) }
}

pub fn Vector.length(self) -> F64 { (@x * @x + @y * @y).sqrt() }

pub fn Vector.angle(self) -> F64 { @y.atan2(@x) }

// A vector of zero has no direction, and stays zero.
pub fn Vector.with_length(self, length: F64) -> Vector {
  if @length() == 0.0 { self } else { self * (length / @length()) }
}

pub fn Vector.toward(self, other: Vector, share: F64) -> Vector { self + (other - self) * share }

// How far along the way from a to b the nearest point is, from 0 to 1.
pub fn Vector.share_along(self, a: Vector, b: Vector) -> F64 {
  (way, offset) = (b - a, self - a)
  length_squared = way.x * way.x + way.y * way.y
  if length_squared == 0.0 { return 0.0 }
  ((offset.x * way.x + offset.y * way.y) / length_squared).clamp(0.0, 1.0)
}

pub fn Vector.nearest_on(self, a: Vector, b: Vector) -> Vector { a.toward(b, @share_along(a, b)) }
