// Affine transforms. A file's own are combined as `Placement`s, which guard against rounding.
import ../drawing { Vector }

// Takes (x, y) to (ax + cy + e, bx + dy + f). By default it changes nothing.
pub data Transform {
  a: F64 = 1.0,
  b: F64 = 0.0,
  c: F64 = 0.0,
  d: F64 = 1.0,
  e: F64 = 0.0,
  f: F64 = 0.0,
}

pub fn Transform.point(self, point: Vector) -> Vector {
  @offset(point).plus(Vector { x: @e, y: @f })
}

// Transforms the difference between two points.
pub fn Transform.offset(self, offset: Vector) -> Vector {
  Vector { x: @a * offset.x + @c * offset.y, y: @b * offset.x + @d * offset.y }
}

// The transform that applies `inner` and then this one.
pub fn Transform.after(self, inner: Transform) -> Transform {
  x_axis = @offset(Vector { x: inner.a, y: inner.b })
  y_axis = @offset(Vector { x: inner.c, y: inner.d })
  origin = @point(Vector { x: inner.e, y: inner.f })
  Transform { a: x_axis.x, b: x_axis.y, c: y_axis.x, d: y_axis.y, e: origin.x, f: origin.y }
}

// How far it moves the origin.
pub fn Transform.shift(self) -> F64 { @e.hypot(@f) }

// The most that it lengthens anything, as a factor.
pub fn Transform.stretch(self) -> F64 {
  ((@a + @d).hypot(@c - @b) + (@a - @d).hypot(@b + @c)) / 2.0
}

pub fn rotation(degrees: F64) -> Transform {
  (sine, cosine) = (radians(degrees).sin(), radians(degrees).cos())
  Transform { a: cosine, b: sine, c: -sine, d: cosine }
}

pub fn skew_x(degrees: F64) -> Transform { Transform { c: radians(degrees).tan() } }

pub fn skew_y(degrees: F64) -> Transform { Transform { b: radians(degrees).tan() } }

fn radians(degrees: F64) -> F64 { degrees.floor_mod(360.0).to_radians() }
