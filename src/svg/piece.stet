// The lines and curves that a shape's outline is made of.
import math { pi, tau }
import ../drawing { Vector }
import ./transform { rotation, Transform }

// `reach` is the total size of the numbers that were added up to place it, which bounds their
// rounding.
pub data Piece { from: Vector, to: Vector, course: Course, reach: F64 = 0.0 }

pub type Course =
  | straight
  | cubic(Vector, Vector)  // a Bézier curve, with its control points
  | elliptical(Bend)

// Part of an ellipse. `radial` runs from its center to the piece's start, and `quarter` to where
// the piece would be after a quarter of a turn. The center isn't kept, since adding to that of a
// nearly straight arc would lose the arc in rounding.
pub data Bend { radial: Vector, quarter: Vector, radians: F64 }

pub fn line(from: Vector, to: Vector) -> Piece { Piece { from, to, course: :straight } }

// Clockwise on the page, from its rightmost point.
pub fn ellipse(center: Vector, radii: Vector) -> Piece {
  (radial, quarter) = (Vector { x: radii.x, y: 0.0 }, Vector { x: 0.0, y: radii.y })
  start = center.plus(radial)
  Piece { from: start, to: start, course: :elliptical(Bend { radial, quarter, radians: tau }) }
}

// An arc as path data gives it. `tilt` is in degrees.
pub data ArcOptions {
  radii: Vector,
  tilt: F64 = 0.0,
  is_large: Bool = false,
  is_clockwise: Bool = true,
}

// This follows SVG 2's appendix B.2, in the space where the ellipse is a unit circle.
pub fn arc(from: Vector, to: Vector, options: ArcOptions) -> Piece {
  (rx, ry) = (options.radii.x.abs(), options.radii.y.abs())
  goes_nowhere = from.distance_to(to) <= 1e-13 * from.length()  // Relative moves add up rounding.
  if rx == 0.0 or ry == 0.0 or goes_nowhere { return line(from, to) }

  untilted = rotation(-options.tilt).offset(from.minus(to).times(0.5))
  half_chord = Vector { x: untilted.x / rx, y: untilted.y / ry }
  direction = half_chord.times(1.0 / half_chord.length())

  // Radii that are too small to reach grow until they do.
  growth = max(half_chord.length(), 1.0)
  sine = min(half_chord.length(), 1.0)
  side = if options.is_large == options.is_clockwise { -1.0 } else { 1.0 }
  start = direction.times(sine).plus(direction.turned().times(side * (1.0 - sine * sine).sqrt()))

  to_ellipse = rotation(options.tilt).after(Transform { a: rx * growth, d: ry * growth })
  bend = Bend {
    radial: to_ellipse.offset(start),
    quarter: to_ellipse.offset(start.turned().times(if options.is_clockwise { 1.0 } else { -1.0 })),
    radians: 2.0 * if options.is_large { pi - sine.asin() } else { sine.asin() },
  }

  Piece { from, to, course: :elliptical(bend), reach: to_ellipse.reach }
}

pub fn Piece.transformed(self, transform: Transform) -> Piece {
  course: Course = match @course {
    :straight => :straight
    :cubic(first, second) => :cubic(transform.point(first), transform.point(second))
    :elliptical(bend) => :elliptical(Bend {
      ..bend,
      radial: transform.offset(bend.radial),
      quarter: transform.offset(bend.quarter),
    })
  }

  Piece { from: transform.point(@from), to: transform.point(@to), course }
}

// `t` goes from 0 at the piece's start to 1 at its end.
pub fn Piece.at(self, t: F64) -> Vector {
  match @course {
    :straight => @from.toward(@to, t)
    :cubic(first, second) => {
      (a, b, c) = (@from.toward(first, t), first.toward(second, t), second.toward(@to, t))
      a.toward(b, t).toward(b.toward(c, t), t)
    }
    :elliptical(bend) => {
      angle = bend.radians * t
      cosine_less_one = -2.0 * (angle / 2.0).sin().powi(2)
      @from.plus(bend.radial.times(cosine_less_one)).plus(bend.quarter.times(angle.sin()))
    }
  }
}
