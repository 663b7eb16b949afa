// Helpers for tests that build drawings.
import ./drawing { Arc, Coordinate, Degrees, Line, Radius, Segment }

pub fn line(x1: Coordinate, y1: Coordinate, x2: Coordinate, y2: Coordinate) -> Segment {
  :line(Line { from: (x1, y1), to: (x2, y2) })
}

pub fn arc(
  x: Coordinate,
  y: Coordinate,
  radius: Radius,
  start: Degrees,
  sweep: Degrees,
) -> Segment {
  :arc(Arc { center: (x, y), radius, start_angle: start, sweep })
}

pub fn is_near(actual: F64, expected: F64) -> Bool { (actual - expected).abs() < 1e-6 }
