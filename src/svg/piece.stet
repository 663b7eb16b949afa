// The lines and curves that a shape's outline is made of.
import math { tau }
import ../drawing { Vector }
import ./transform { Transform }

pub data Piece {
  from: Vector,
  to: Vector,
  course: Course,

  // These two are for rounding.stet, which says why they matter.
  detour: F64 = 0.0,  // of its path, before it
  tilt: F64 = 0.0,    // the degrees by which its ellipse was turned
}

pub type Course =
  | straight
  | cubic(Vector, Vector)  // a Bézier curve, with its control points
  | elliptical(Bend)

// Part of an ellipse. `radial` runs from its center to the piece's start, and `quarter` to where
// the piece would be after a quarter of a turn. The center isn't kept, since adding to that of a
// nearly straight arc would lose the arc in rounding.
pub data Bend { radial: Vector, quarter: Vector, radians: F64 }

pub fn line(from: Vector, to: Vector) -> Piece { Piece { from, to, course: :straight } }

// Clockwise on the page, from its rightmost point.
pub fn ellipse(center: Vector, radii: Vector) -> Piece {
  (radial, quarter) = (Vector { x: radii.x, y: 0.0 }, Vector { x: 0.0, y: radii.y })
  start = center.plus(radial)
  Piece { from: start, to: start, course: :elliptical(Bend { radial, quarter, radians: tau }) }
}

pub fn Piece.transformed(self, transform: Transform) -> Piece {
  course: Course = match @course {
    :straight => :straight
    :cubic(first, second) => :cubic(transform.point(first), transform.point(second))
    :elliptical(bend) => :elliptical(Bend {
      ..bend,
      radial: transform.offset(bend.radial),
      quarter: transform.offset(bend.quarter),
    })
  }

  Piece { from: transform.point(@from), to: transform.point(@to), course }
}

// `t` goes from 0 at the piece's start to 1 at its end.
pub fn Piece.at(self, t: F64) -> Vector {
  match @course {
    :straight => @from.toward(@to, t)
    :cubic(first, second) => {
      (a, b, c) = (@from.toward(first, t), first.toward(second, t), second.toward(@to, t))
      a.toward(b, t).toward(b.toward(c, t), t)
    }
    :elliptical(bend) => {
      angle = bend.radians * t
      cosine_less_one = -2.0 * (angle / 2.0).sin().powi(2)
      @from.plus(bend.radial.times(cosine_less_one)).plus(bend.quarter.times(angle.sin()))
    }
  }
}
