// Turns one shape's pieces into the machine's lines and arcs. Everything here is in the machine's
// coordinates.
import math { pi }
import ../drawing { Arc, Coordinate, Degrees, Line, max_segments, Point, Radius, Segment, Vector }
import ../pricing { shortest_segment }
import ./piece { Bend, Piece }
import ./refusal { Refusal }
import ./xml { Element }

// A cut has to be within 0.05 mm of what was drawn. These three errors add up to less.
const curve_tolerance = 0.04     // between a curve and its lines
const circle_tolerance = 0.0005  // between an ellipse and the arc that's cut for it
const longest_gap = 0.005        // where pieces were dropped

// How far outside the page a cut may go, with a little more for rounding.
const margin = 0.1 + 1e-9

pub type Pen {
  shape: read Element,  // for a refusal to name
  page: Vector,         // its size
  room: Int,            // for segments
  pub readonly segments: List<Segment> = [],
  gap: Gap? = none,
}

// The pieces that have been dropped since the last segment, each starting where the last one ended.
type Gap { from: Vector, to: Vector }

pub fn Pen.new(shape: Element, page: Vector, room: Int) -> Pen { Pen { shape, page, room } }

pub fn Pen.draw(edit self, piece: Piece) {
  if piece.course is :elliptical(bend) and as_arc(piece.from, bend) is some(arc) {
    return @add(:arc(arc))
  }

  // A curve that needs more lines than this is kilometers long.
  count = lines_needed(piece).to_int(1, 1_000_000) else fail @off_page()
  var from = piece.from
  for i in 1..=count {
    to = if i == count { piece.to } else { piece.at(F64(i) / F64(count)) }
    @draw_line(rounded_point(from), rounded_point(to))
    from = to
  }
}

// One short piece is dropped. But enough of them in a row make a line that has to be cut.
fn Pen.draw_line(edit self, from: Vector, to: Vector) {
  if not (from.distance_to(to) < shortest_segment) { return @add_line(from, to) }

  start = if @gap is some(gap) and gap.to == from { gap.from } else { from }
  if start.distance_to(to) > longest_gap { return @add_line(start, to) }
  @gap = Gap { from: start, to }
}

fn Pen.add_line(edit self, from: Vector, to: Vector) {
  if not @is_on_page(from) or not @is_on_page(to) { fail @off_page() }
  too_far = Refusal { reason: :bad_request, message: "Coordinates go up to 10 m." }
  @add(:line(Line { from: as_point(from) else fail too_far, to: as_point(to) else fail too_far }))
}

fn Pen.add(edit self, segment: Segment) {
  bounds = segment.bounds()
  if not @is_on_page(bounds.low) or not @is_on_page(bounds.high) { fail @off_page() }
  if @segments.size >= @room {
    fail Refusal { reason: :too_many_segments, message: "A job may have {max_segments} segments." }
  }

  @segments.push(segment)
  @gap = none
}

fn Pen.is_on_page(self, point: Vector) -> Bool {
  -margin <= point.x <= @page.x + margin and -margin <= point.y <= @page.y + margin
}

fn Pen.off_page(self) -> Refusal {
  Refusal { reason: :off_page, message: "The {@shape.label()} goes more than 0.1 mm off the page." }
}

// Returns none unless the bend is circular, and is within an arc's limits.
fn as_arc(from: Vector, bend: Bend) -> Arc? {
  turn = if bend.radial.turned().dot(bend.quarter) > 0.0 { 1.0 } else { -1.0 }
  if bend.radial.turned().times(turn).distance_to(bend.quarter) > circle_tolerance { return none }

  start_angle = rounded(bend.radial.y.atan2(bend.radial.x).to_degrees() + 360.0).floor_mod(360.0)
  arc = Arc {
    center: try as_point(rounded_point(from.minus(bend.radial))),
    radius: try Radius.of(rounded(bend.radial.length())),
    start_angle: try Degrees.of(rounded(start_angle)),
    sweep: try Degrees.of(rounded(turn * bend.radians.to_degrees())),
  }

  if Segment.arc(arc).length() < shortest_segment { none } else { arc }
}

// Lines between n evenly spaced points stray from a curve by at most an eighth of its greatest
// second derivative, over n².
fn lines_needed(piece: Piece) -> F64 {
  match piece.course {
    :straight => 1.0
    :cubic(first, second) => {
      if is_beside_chord(piece, first) and is_beside_chord(piece, second) { return 1.0 }
      early = piece.from.minus(first).plus(second.minus(first))
      late = first.minus(second).plus(piece.to.minus(second))
      most = 6.0 * max(early.length(), late.length())
      max((most / 8.0 / curve_tolerance).sqrt().ceil(), 3.0)  // Fewer could lose a small loop.
    }
    :elliptical(bend) => {
      across = bend.radial.turned()
      major_radius =
        (bend.quarter.minus(across).length() + bend.quarter.plus(across).length()) / 2.0
      count = bend.radians * (major_radius / 8.0 / curve_tolerance).sqrt()

      // With as many in each quarter, an upright ellipse keeps its exact width and height.
      quarters = max((bend.radians / (pi / 2.0)).ceil(), 1.0)
      quarters * max((count / quarters).ceil(), 1.0)
    }
  }
}

// Editors often write a straight piece as a curve whose control points lie along it.
fn is_beside_chord(piece: Piece, control: Vector) -> Bool {
  chord = piece.to.minus(piece.from)
  if chord.length() < shortest_segment { return false }
  share = control.minus(piece.from).dot(chord) / chord.dot(chord)
  piece.from.toward(piece.to, share.clamp(0.0, 1.0)).distance_to(control) <= curve_tolerance
}

// This keeps a drawing's JSON short. Adding 0 turns -0 into 0.
fn rounded(number: F64) -> F64 { number.round_to(6) + 0.0 }

fn rounded_point(point: Vector) -> Vector { Vector { x: rounded(point.x), y: rounded(point.y) } }

fn as_point(point: Vector) -> Point? { (try Coordinate.of(point.x), try Coordinate.of(point.y)) }
