// Affine transforms, and SVG's notation for them.
import scan
import ../drawing { Vector }
import ./numbers { parse_numbers, skip_separator }

// Takes (x, y) to (ax + cy + e, bx + dy + f). By default it changes nothing.
pub data Transform {
  a: F64 = 1.0,
  b: F64 = 0.0,
  c: F64 = 0.0,
  d: F64 = 1.0,
  e: F64 = 0.0,
  f: F64 = 0.0,

  // Rounding goes by the size of the numbers that went into it, even those that were undone.
  reach: F64 = 0.0,  // the total of its shifts
  lost_stretch: F64 = 0.0,
}

pub fn Transform.point(self, point: Vector) -> Vector {
  @offset(point).plus(Vector { x: @e, y: @f })
}

// Transforms the difference between two points.
pub fn Transform.offset(self, offset: Vector) -> Vector {
  Vector { x: @a * offset.x + @c * offset.y, y: @b * offset.x + @d * offset.y }
}

// The transform that applies `inner` and then this one.
pub fn Transform.after(self, inner: Transform) -> Transform {
  x_axis = @offset(Vector { x: inner.a, y: inner.b })
  y_axis = @offset(Vector { x: inner.c, y: inner.d })
  origin = @point(Vector { x: inner.e, y: inner.f })
  reach = @reach + @shift() + @stretch() * (inner.reach + inner.shift())
  whole = Transform {
    a: x_axis.x,
    b: x_axis.y,
    c: y_axis.x,
    d: y_axis.y,
    e: origin.x,
    f: origin.y,
    reach,
  }

  Transform { ..whole, lost_stretch: @stretch() * inner.stretch() - whole.stretch() }
}

fn Transform.shift(self) -> F64 { @e.hypot(@f) }

// The most that it could lengthen anything, if none of its parts undid another.
fn Transform.stretch(self) -> F64 {
  ((@a + @d).hypot(@c - @b) + (@a - @d).hypot(@b + @c)) / 2.0 + @lost_stretch
}

// A point may land on the page as the difference of huge numbers, whose rounding then shows. While
// they add up to less than this, that's under a ten-thousandth of a unit.
const max_reach = 1e11

// `reach` is the total size of some numbers that it's to be applied to.
pub fn Transform.is_precise_for(self, reach: F64) -> Bool {
  reach == 0.0 or @stretch() * reach < max_reach
}

pub fn Transform.is_precise_at(self, point: Vector) -> Bool {
  @reach < max_reach and @is_precise_for(point.length())
}

// Whether it squashes the plane onto a line, as nearly as rounding can show.
pub fn Transform.flattens(self) -> Bool {
  if @lost_stretch >= max_reach { return false }  // Rounding alone may have done it.
  (@a * @d).is_finite() and (@a * @d - @b * @c).abs() <= 1e-14 * (@a * @d).abs()
}

pub fn rotation(degrees: F64) -> Transform {
  (sine, cosine) = (radians(degrees).sin(), radians(degrees).cos())
  Transform { a: cosine, b: sine, c: -sine, d: cosine, reach: reach_of(degrees) }
}

fn radians(degrees: F64) -> F64 { degrees.floor_mod(360.0).to_radians() }

// An angle may be so large that the part of a turn which matters was lost as it was read.
fn reach_of(degrees: F64) -> F64 {
  if degrees.abs() > 1e9 { F64.infinity() } else { 0.0 }
}

// Reads a list such as "translate(10,10) scale(2)".
pub fn parse(text: Str) -> Transform? {
  var input = scan.new(text.trim()), whole = Transform {}
  if input.rest is "" | "none" { return whole }

  loop {
    name = input.eat_until('(').trim_end()
    if not input.eat("(") { return none }
    arguments = try parse_numbers(input.eat_until(')'), 6)
    if not input.eat(")") { return none }
    whole = whole.after(try named(name, arguments))
    if not skip_separator(edit input) and input.is_at_end() { return whole }
  }
}

fn named(name: Str, arguments: [F64]) -> Transform? {
  match (name, arguments) {
    ("matrix", [a, b, c, d, e, f]) => Transform { a, b, c, d, e, f }
    ("translate", [x]) => Transform { e: x }
    ("translate", [x, y]) => Transform { e: x, f: y }
    ("scale", [factor]) => Transform { a: factor, d: factor }
    ("scale", [x, y]) => Transform { a: x, d: y }
    ("rotate", [degrees]) => rotation(degrees)
    ("rotate", [degrees, x, y]) => {
      Transform { e: x, f: y }.after(rotation(degrees)).after(Transform { e: -x, f: -y })
    }
    ("skewX", [degrees]) => Transform { c: radians(degrees).tan(), reach: reach_of(degrees) }
    ("skewY", [degrees]) => Transform { b: radians(degrees).tan(), reach: reach_of(degrees) }
    else => none
  }
}
