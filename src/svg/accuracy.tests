// Compares generated files with what they draw, which is worked out here without the converter's
// code. Everything drawn has to be cut, and everything cut has to have been drawn.
import math { tau }
import ../drawing { Line, Segment, Vector }
import ./document
import ./samples { distance_to_cut, red_palette }

type Small = Int where -20 <= it <= 20
type Extent = Int where 1 <= it <= 20
type Angle = Int where -350 <= it <= 350
type Factor = Int where -3 <= it <= 3 and it != 0
type Slant = Int where -45 <= it <= 45
type Spot = (Small, Small)

type Move =
  | translate(Spot)
  | scale(Factor, Factor)
  | rotate(Angle, Spot)
  | skew_x(Slant)
  | skew_y(Slant)

type Moves = List<Move> where it.size <= 2

// An arc is given by its center here, and by its ends in the file.
data Oval { center: Spot, rx: Extent, ry: Extent?, tilt: Angle, start: Angle, sweep: Angle }

type Figure =
  | cubic(Spot, Spot, Spot, Spot)
  | quadratic(Spot, Spot, Spot)
  | arc(Oval)
  | ellipse(Spot, Extent, Extent)

fn radians(degrees: Int) -> F64 { F64(degrees).to_radians() }

fn weighted(terms: [(F64, Spot)]) -> Vector {
  Vector { x: terms.sum(it => it.0 * F64(it.1.0)), y: terms.sum(it => it.0 * F64(it.1.1)) }
}

fn turned_about(center: Spot, x: F64, y: F64, degrees: Int) -> Vector {
  (sine, cosine) = (radians(degrees).sin(), radians(degrees).cos())
  Vector { x: F64(center.0) + x * cosine - y * sine, y: F64(center.1) + x * sine + y * cosine }
}

fn Figure.at(self, t: F64) -> Vector {
  u = 1.0 - t
  match self {
    :cubic(a, b, c, d) =>
      weighted([(u * u * u, a), (3.0 * u * u * t, b), (3.0 * u * t * t, c), (t * t * t, d)])
    :quadratic(a, b, c) => weighted([(u * u, a), (2.0 * u * t, b), (t * t, c)])
    :arc(oval) => {
      angle = radians(oval.start) + t * radians(oval.sweep)
      turned_about(
        oval.center,
        F64(oval.rx) * angle.cos(),
        F64(oval.ry else oval.rx) * angle.sin(),
        oval.tilt,
      )
    }
    :ellipse(center, rx, ry) =>
      turned_about(center, F64(rx) * (t * tau).cos(), F64(ry) * (t * tau).sin(), 0)
  }
}

fn written(spots: [Spot]) -> Text { spots.map(((x, y)) => "{x},{y}").join(" ") }

fn Figure.tag(self) -> Text {
  match self {
    :cubic(a, b, c, d) => "<path d='M{written([a])}C{written([b, c, d])}'/>"
    :quadratic(a, b, c) => "<path d='M{written([a])}Q{written([b, c])}'/>"
    :arc(oval) => {
      (from, to) = (@at(0.0), @at(1.0))
      flags = "{if oval.sweep.abs() > 180 { 1 } else { 0 }} {if oval.sweep > 0 { 1 } else { 0 }}"
      "<path d='M{from.x} {from.y}A{oval.rx} {oval.ry else oval.rx} {oval.tilt} {flags} {to.x} {to.y}'/>"
    }
    :ellipse((x, y), rx, ry) => "<ellipse cx='{x}' cy='{y}' rx='{rx}' ry='{ry}'/>"
  }
}

fn Move.apply(self, p: Vector) -> Vector {
  match self {
    :translate((x, y)) => Vector { x: p.x + F64(x), y: p.y + F64(y) }
    :scale(x, y) => Vector { x: p.x * F64(x), y: p.y * F64(y) }
    :rotate(degrees, center) =>
      turned_about(center, p.x - F64(center.0), p.y - F64(center.1), degrees)
    :skew_x(degrees) => Vector { x: p.x + p.y * radians(degrees).tan(), y: p.y }
    :skew_y(degrees) => Vector { x: p.x, y: p.y + p.x * radians(degrees).tan() }
  }
}

fn Move.around(self, content: Str) -> Text {
  transform = match self {
    :translate(spot) => "translate({written([spot])})"
    :scale(x, y) => "scale({x} {y})"
    :rotate(degrees, center) => "rotate({degrees} {written([center])})"
    :skew_x(degrees) => "skewX({degrees})"
    :skew_y(degrees) => "skewY({degrees})"
  }

  "<g transform='{transform}'>{content}</g>"
}

fn along(segment: Segment, t: F64) -> Vector {
  match segment {
    :line(_) => segment.start().place.toward(segment.end().place, t)
    :arc(arc) => {
      angle = (arc.start_angle + t * arc.sweep).to_radians()
      Vector {
        x: arc.center.0 + arc.radius * angle.cos(),
        y: arc.center.1 + arc.radius * angle.sin(),
      }
    }
  }
}

// The first move is the innermost. The page is 2 m square, with the file's origin at its middle.
test "a shape is cut once, where it was drawn, to within 0.05 mm" (figure: Figure, moves: Moves) {
  set_time_limit(2m)
  var content = figure.tag(), drawn = List.filled_by(601, i => figure.at(F64(i) / 600.0))
  for move in moves {
    content = move.around(content)
    drawn = drawn.map(point => move.apply(point))
  }

  drawn = drawn.map(point => Vector { x: 1000.0 + point.x, y: 1000.0 - point.y })
  var outline = List<Segment>()
  for i in 1..drawn.size {
    line =
      Segment.line(Line { from: (drawn[i - 1].x, drawn[i - 1].y), to: (drawn[i].x, drawn[i].y) })
    if line.length() > 1e-9 { outline.push(line) }
  }

  file =
    "<svg width='200cm' height='200cm' viewBox='-1000 -1000 2000 2000' stroke='red'>{content}</svg>"
  layers = document.convert(file, red_palette()) catch e {
    expect e.reason is :nothing_to_cut and outline.is_empty()
    return
  }

  cut = layers[0].segments
  for i in 0..drawn.size by 7 { expect distance_to_cut(drawn[i], cut) <= 0.05 }
  for segment in cut { expect distance_to_cut(along(segment, 0.5), outline) <= 0.05 }

  expect along(cut[0], 0.0).distance_to(drawn[0]) <= 0.001
  expect along(cut[cut.size - 1], 1.0).distance_to(drawn[drawn.size - 1]) <= 0.001
  expect cut.sum(it => it.length()) <= outline.sum(it => it.length()) + 0.05
}
