// Makes a piece from an arc as path data gives it, by its ends and its radii.
import math { pi }
import ../drawing { Vector }
import ./piece { Bend, line, Piece }
import ./rounding { is_same_place }
import ./transform { rotation, Transform }

// `tilt` is in degrees.
pub data ArcOptions {
  radii: Vector,
  tilt: F64 = 0.0,
  is_large: Bool = false,
  is_clockwise: Bool = true,
}

// This follows SVG 2's appendix B.2, in the space where the ellipse is a unit circle.
pub fn arc(from: Vector, to: Vector, options: ArcOptions, detour_between: F64 = 0.0) -> Piece {
  (rx, ry) = (options.radii.x.abs(), options.radii.y.abs())
  if rx == 0.0 or ry == 0.0 or is_same_place(from, to, detour_between) { return line(from, to) }

  untilted = rotation(-options.tilt).offset(from.minus(to).times(0.5))
  half_chord = Vector { x: untilted.x / rx, y: untilted.y / ry }
  direction = half_chord.times(1.0 / half_chord.length())

  // Radii that are too small to reach grow until they do.
  growth = max(half_chord.length(), 1.0)
  sine = min(half_chord.length(), 1.0)
  side = if options.is_large == options.is_clockwise { -1.0 } else { 1.0 }
  start = direction.times(sine).plus(direction.turned().times(side * (1.0 - sine * sine).sqrt()))

  to_ellipse = rotation(options.tilt).after(Transform { a: rx * growth, d: ry * growth })
  bend = Bend {
    radial: to_ellipse.offset(start),
    quarter: to_ellipse.offset(start.turned().times(if options.is_clockwise { 1.0 } else { -1.0 })),
    radians: 2.0 * if options.is_large { pi - sine.asin() } else { sine.asin() },
  }

  Piece { from, to, course: :elliptical(bend), tilt: options.tilt }
}
