// Affine transforms, and SVG's notation for them.
import scan
import ../drawing { Vector }
import ./numbers { parse_numbers, skip_separator }

// Takes (x, y) to (ax + cy + e, bx + dy + f). By default it changes nothing.
pub data Transform {
  a: F64 = 1.0,
  b: F64 = 0.0,
  c: F64 = 0.0,
  d: F64 = 1.0,
  e: F64 = 0.0,
  f: F64 = 0.0,
  reach: F64 = 0.0,  // a bound on the longest shift that went into it, even one that was undone
}

pub fn Transform.point(self, point: Vector) -> Vector {
  @offset(point).plus(Vector { x: @e, y: @f })
}

// Transforms the difference between two points.
pub fn Transform.offset(self, offset: Vector) -> Vector {
  Vector { x: @a * offset.x + @c * offset.y, y: @b * offset.x + @d * offset.y }
}

// The transform that applies `inner` and then this one.
pub fn Transform.after(self, inner: Transform) -> Transform {
  x_axis = @offset(Vector { x: inner.a, y: inner.b })
  y_axis = @offset(Vector { x: inner.c, y: inner.d })
  origin = @point(Vector { x: inner.e, y: inner.f })
  reach = max(@reach, @stretch() * max(inner.reach, inner.e.abs() + inner.f.abs()))
  Transform { a: x_axis.x, b: x_axis.y, c: y_axis.x, d: y_axis.y, e: origin.x, f: origin.y, reach }
}

// A bound on how much longer it makes anything.
fn Transform.stretch(self) -> F64 { @a.abs() + @b.abs() + @c.abs() + @d.abs() }

// A point may land on the page as the difference of two huge numbers, whose rounding then shows.
// Below this size, that's under a ten-thousandth of a unit.
pub fn Transform.is_precise_at(self, point: Vector) -> Bool {
  max(@reach, @stretch() * point.length()) < 1e11
}

// Whether it squashes the plane onto a line, as nearly as rounding can show.
pub fn Transform.flattens(self) -> Bool {
  (@a * @d).is_finite() and (@a * @d - @b * @c).abs() <= 1e-14 * (@a * @d).abs()
}

pub fn rotation(degrees: F64) -> Transform {
  (sine, cosine) = (radians(degrees).sin(), radians(degrees).cos())
  Transform { a: cosine, b: sine, c: -sine, d: cosine }
}

fn radians(degrees: F64) -> F64 { degrees.floor_mod(360.0).to_radians() }

// Reads a list such as "translate(10,10) scale(2)".
pub fn parse(text: Str) -> Transform? {
  var input = scan.new(text.trim()), whole = Transform {}
  if input.rest is "" | "none" { return whole }

  loop {
    name = input.eat_until('(').trim_end()
    if not input.eat("(") { return none }
    arguments = try parse_numbers(input.eat_until(')'), 6)
    if not input.eat(")") { return none }
    whole = whole.after(try named(name, arguments))
    if not skip_separator(edit input) and input.is_at_end() { return whole }
  }
}

fn named(name: Str, arguments: [F64]) -> Transform? {
  match (name, arguments) {
    ("matrix", [a, b, c, d, e, f]) => Transform { a, b, c, d, e, f }
    ("translate", [x]) => Transform { e: x }
    ("translate", [x, y]) => Transform { e: x, f: y }
    ("scale", [factor]) => Transform { a: factor, d: factor }
    ("scale", [x, y]) => Transform { a: x, d: y }
    ("rotate", [degrees]) => rotation(degrees)
    ("rotate", [degrees, x, y]) => {
      Transform { e: x, f: y }.after(rotation(degrees)).after(Transform { e: -x, f: -y })
    }
    ("skewX", [degrees]) => Transform { c: radians(degrees).tan() }
    ("skewY", [degrees]) => Transform { b: radians(degrees).tan() }
    else => none
  }
}
