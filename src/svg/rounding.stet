// The guard against rounding, with all of its limits.
//
// A float has about 16 digits, so the larger a number is, the more it's rounded. A file can reach a
// place on the page by way of huge numbers that cancel, as `m1e16 0m-1e16 0` does, and the result
// then shows no sign of what was lost. So the guard goes by the size of the numbers that went in:
// - A path's *detour* is the total distance from the origin of the places that its relative
//   commands have gone on from. It's a total, since each step taken far away is rounded again.
// - A `Placement` is a transform, with the size of all that was combined to make it.
// - An angle is read in full before its whole turns are dropped, so a huge one has been rounded
//   too.
import ../drawing { Vector }
import ./piece { Piece }
import ./refusal { Refusal, unsupported }
import ./transform { Transform }
import ./xml { Element }

// While lengths add up to less than this many mm, their rounding is under a ten-thousandth of a mm.
// README.md gives it as 100,000 km.
const max_total = 1e11

// Up to here, an angle is read to within a ten-millionth of a degree.
const max_degrees = 1e9

// The fields are private, so that transforms can't be combined without their sizes being counted.
pub type Placement {
  pub readonly transform: Transform = Transform {},

  // The total of the shifts that were added up to make it.
  shifts: F64 = 0.0,

  // How much more it could stretch a length, if none of its parts had undone another. A huge shear
  // and its opposite stretch nothing together, but what came between them was rounded at full size.
  undone_stretch: F64 = 0.0,

  has_huge_angle: Bool = false,
}

// `degrees` is the angle that the transform was worked out from, if there was one.
pub fn Placement.new(transform: Transform = Transform {}, degrees: F64 = 0.0) -> Placement {
  Placement { transform, has_huge_angle: is_huge(degrees) }
}

fn is_huge(degrees: F64) -> Bool { degrees.abs() > max_degrees }

// The placement that applies `inner` and then this one.
pub inline fn Placement.after(self, inner: Placement) -> Placement {
  transform = @transform.after(inner.transform)
  stretch = @stretch()
  Placement {
    transform,
    shifts: @shifts + @transform.shift() + stretch * (inner.shifts + inner.transform.shift()),
    undone_stretch: stretch * inner.stretch() - transform.stretch(),
    has_huge_angle: @has_huge_angle or inner.has_huge_angle,
  }
}

// The most that it could lengthen anything, including a rounding error.
fn Placement.stretch(self) -> F64 { @transform.stretch() + @undone_stretch }

// Hands the transformed piece to `draw`, and fails if rounding could have moved it.
pub fn Placement.place(self, piece: Piece, shape: Element, draw: fn(Piece) fails Refusal) {
  // This comes before drawing, since a path's rounding may be what put the piece off the page.
  if is_huge(piece.tilt) or not @can_carry(piece.detour) { fail imprecise(shape) }

  draw(piece.transformed(@transform))

  // This comes after, since these numbers are also huge for a shape that's simply far away, and
  // `off_page` is the better answer for that.
  if @has_huge_angle
      or not (@shifts < max_total)
      or not (@can_carry(piece.from.length()) and @can_carry(piece.to.length())) {
    fail imprecise(shape)
  }
}

// Whether a length in the file's units is within the limit, once it's stretched.
fn Placement.can_carry(self, length: F64) -> Bool {
  length == 0.0 or @stretch() * length < max_total
}

fn imprecise(shape: Element) -> Refusal {
  unsupported("The size of the numbers that place {shape.label()}")
}

// Whether it squashes the plane onto a line, which hides a shape. The determinant is then zero,
// apart from the rounding of its two products, and 1e-14 is 45 times a float's epsilon.
pub fn Placement.flattens(self) -> Bool {
  if @undone_stretch >= max_total { return false }  // Rounding alone may have done it.
  Transform { a, b, c, d, .. } = @transform
  (a * d).is_finite() and (a * d - b * c).abs() <= 1e-14 * (a * d).abs()
}

// Whether an arc ends where it began, as nearly as rounding can show. SVG leaves such an arc out,
// but the smallest gap between its ends can make it a whole circle. Rounding leaves two kinds:
// - The sums that led to a place are rounded by its own size, so .1 + .2 isn't quite .3. 1e-13 is
//   450 times a float's epsilon, which allows for hundreds of such sums.
// - A detour between the ends may have been far larger than either. Each of its steps was rounded
//   as it was read and as it was added, which comes to under twice an epsilon of its size.
pub fn is_same_place(from: Vector, to: Vector, detour_between: F64) -> Bool {
  gap = from.distance_to(to)
  gap <= 1e-13 * from.length() or gap <= 2.0 * F64.epsilon() * detour_between
}
