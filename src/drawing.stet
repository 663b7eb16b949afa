// What a member submits: layers of lines and arcs. Lengths are in millimeters, and angles are in
// degrees, counterclockwise from the x axis.
import json { Json }

// A percentage of the tube's full power.
pub type Power = Int where 1 <= it <= 100

// These ranges are far wider than any cutter needs. They keep the arithmetic finite.
pub type Coordinate = F64 where -10_000.0 <= it <= 10_000.0
pub type Radius = F64 where 0.0 < it <= 10_000.0
pub type Degrees = F64 where -360.0 <= it <= 360.0
pub type Speed = F64 where 0.1 <= it <= 10_000.0  // in mm/s
pub type Passes = Int where 1 <= it <= 100

pub type Point = (Coordinate, Coordinate)
pub data Line { from: Point, to: Point }

// A positive sweep is counterclockwise, and one of 360 is a circle.
pub data Arc { center: Point, radius: Radius, start_angle: Degrees, sweep: Degrees }

pub type Segment = line(Line) | arc(Arc)
pub Segment is Json { tag = :member("type") }

// The machine cuts all of the segments in order, and then does that again for each further pass.
pub data Layer { speed: Speed, power: Power, passes: Passes, segments: List<Segment> }
pub Layer is Json

// The most that a job may have.
pub const max_layers = 100
pub const max_segments = 50_000

pub data Vector { x: F64, y: F64 }

pub fn Vector.distance_to(self, other: Vector) -> F64 { (other.x - @x).hypot(other.y - @y) }

pub fn Vector.plus(self, other: Vector) -> Vector { Vector { x: @x + other.x, y: @y + other.y } }

pub fn Vector.minus(self, other: Vector) -> Vector { Vector { x: @x - other.x, y: @y - other.y } }

pub fn Vector.times(self, factor: F64) -> Vector { Vector { x: @x * factor, y: @y * factor } }

pub fn Vector.length(self) -> F64 { @x.hypot(@y) }

// The point that's this share of the way to the other.
pub fn Vector.toward(self, other: Vector, share: F64) -> Vector {
  @plus(other.minus(self).times(share))
}

// Turned by a right angle, from the x axis toward the y axis.
pub fn Vector.turned(self) -> Vector { Vector { x: -@y, y: @x } }

pub fn Vector.dot(self, other: Vector) -> F64 { @x * other.x + @y * other.y }

// One end of a segment. The heading is the unit vector along which the head moves there.
pub data End { place: Vector, heading: Vector }

pub fn Segment.length(self) -> F64 {
  match self {
    :line(line) => vector(line.from).distance_to(vector(line.to))
    :arc(arc) => arc.radius * arc.sweep.abs().to_radians()
  }
}

// The segment must have some length, or it has no heading.
pub fn Segment.start(self) -> End {
  match self {
    :line(line) => End { place: vector(line.from), heading: line.heading() }
    :arc(arc) => arc.end_at(arc.start_angle)
  }
}

pub fn Segment.end(self) -> End {
  match self {
    :line(line) => End { place: vector(line.to), heading: line.heading() }
    :arc(arc) => arc.end_at(arc.start_angle + arc.sweep)
  }
}

// An upright rectangle, by two of its corners.
pub data Bounds { low: Vector, high: Vector }

pub fn Bounds.including(self, point: Vector) -> Bounds {
  Bounds {
    low: Vector { x: min(@low.x, point.x), y: min(@low.y, point.y) },
    high: Vector { x: max(@high.x, point.x), y: max(@high.y, point.y) },
  }
}

pub fn Segment.bounds(self) -> Bounds {
  start = @start().place
  var bounds = Bounds { low: start, high: start }.including(@end().place)
  :arc(arc) = self else return bounds

  // An arc bulges furthest where it passes due east, north, west or south of its center.
  lowest_angle = arc.start_angle + min(F64(arc.sweep), 0.0)
  for angle in [0.0, 90.0, 180.0, 270.0] {
    if (angle - lowest_angle).floor_mod(360.0) <= arc.sweep.abs() {
      bounds = bounds.including(arc.end_at(angle).place)
    }
  }

  bounds
}

// The width and height of all that's cut. Returns none if nothing is.
pub fn size_of(layers: [Layer]) -> Vector? {
  var whole: Bounds? = none
  for layer in layers {
    for segment in layer.segments {
      bounds = segment.bounds()
      whole = (whole else bounds).including(bounds.low).including(bounds.high)
    }
  }

  whole.map(bounds => bounds.high.minus(bounds.low))
}

fn vector(point: Point) -> Vector { Vector { x: point.0, y: point.1 } }

fn Line.heading(self) -> Vector {
  (from, to) = (vector(@from), vector(@to))
  length = from.distance_to(to)
  Vector { x: (to.x - from.x) / length, y: (to.y - from.y) / length }
}

fn Arc.end_at(self, degrees: F64) -> End {
  (sine, cosine) = (degrees.to_radians().sin(), degrees.to_radians().cos())
  turn = if @sweep > 0.0 { 1.0 } else { -1.0 }
  End {
    place: Vector { x: @center.0 + @radius * cosine, y: @center.1 + @radius * sine },
    heading: Vector { x: -sine * turn, y: cosine * turn },
  }
}
