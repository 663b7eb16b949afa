// Each shape's outline, which starts and runs as SVG 2's equivalent path does.
import ../drawing { Vector }
import ./numbers { parse_length }
import ./path_arc { arc, ArcOptions }
import ./path_data { BrokenPath, trace_path, trace_points }
import ./piece { ellipse, line, Piece }
import ./refusal { broken, Refusal, unsupported }
import ./xml { Element }

// Each is named as its element is.
pub type Shape = path | line | polyline | polygon | rect | circle | ellipse

// Percentages are of the viewport.
pub fn trace(shape: Shape, element: Element, viewport: Vector, draw: fn(Piece) fails Refusal) {
  lengths = Lengths { element, viewport }
  {
    match shape {
      :path => trace_path(element.attributes.get("d") else "", draw)
      :polyline | :polygon => {
        trace_points(element.attributes.get("points") else "", shape is :polygon, draw)
      }
      :line => draw(line(lengths.point("x1", "y1"), lengths.point("x2", "y2")))
      :rect => trace_rect(lengths, draw)
      :circle | :ellipse => {
        center = lengths.point("cx", "cy")
        radii = if shape is :circle { lengths.circle_radii() } else { lengths.radii() }
        if has_area(radii) { draw(ellipse(center, radii)) }
      }
    }
  } catch BrokenPath(_) {
    fail broken("The outline of {element.label()}")
  }
}

// A shape that isn't cut may be unsupported, but it may not be broken.
pub fn check_unbroken(shape: Shape, element: Element, viewport: Vector) {
  trace(shape, element, viewport, _ => {}) catch Refusal { reason: :unsupported, .. } {}
}

fn has_area(size: Vector) -> Bool { size.x > 0.0 and size.y > 0.0 }

// Clockwise on the page, from the left end of its top side.
fn trace_rect(lengths: Lengths, draw: fn(Piece) fails Refusal) {
  (corner, size, wanted) = (lengths.point("x", "y"), lengths.box_size(), lengths.radii())
  if not has_area(size) { return }

  (rx, ry) = if has_area(wanted) {
    (min(wanted.x, size.x / 2.0), min(wanted.y, size.y / 2.0))
  } else {
    (0.0, 0.0)
  }

  (left, top, right, bottom) = (corner.x, corner.y, corner.x + size.x, corner.y + size.y)
  sides = [
    line(Vector { x: left + rx, y: top }, Vector { x: right - rx, y: top }),
    line(Vector { x: right, y: top + ry }, Vector { x: right, y: bottom - ry }),
    line(Vector { x: right - rx, y: bottom }, Vector { x: left + rx, y: bottom }),
    line(Vector { x: left, y: bottom - ry }, Vector { x: left, y: top + ry }),
  ]

  for i, side in sides {
    draw(side)
    if rx > 0.0 {
      draw(arc(side.to, sides[(i + 1) % 4].from, ArcOptions { radii: Vector { x: rx, y: ry } }))
    }
  }
}

// Reads an element's lengths, in the file's units.
type Lengths { element: read Element, viewport: Vector }

fn Lengths.point(self, x: Str, y: Str) -> Vector {
  Vector { x: @length(x, @viewport.x) else 0.0, y: @length(y, @viewport.y) else 0.0 }
}

fn Lengths.box_size(self) -> Vector {
  Vector { x: @extent("width", @viewport.x) else 0.0, y: @extent("height", @viewport.y) else 0.0 }
}

// If only one is given, it serves for both.
fn Lengths.radii(self) -> Vector {
  (rx, ry) = (@extent("rx", @viewport.x), @extent("ry", @viewport.y))
  Vector { x: rx else ry else 0.0, y: ry else rx else 0.0 }
}

fn Lengths.circle_radii(self) -> Vector {
  radius = @extent("r", @viewport.length() / F64(2).sqrt()) else 0.0
  Vector { x: radius, y: radius }
}

// A length that can't be negative, and may be left to `auto`.
fn Lengths.extent(self, name: Str, whole: F64) -> F64? {
  if @element.attributes.get(name)?.trim() == "auto" { return none }
  extent = try @length(name, whole)
  if extent < 0.0 { fail broken("The {name} of {@element.label()}") }
  extent
}

fn Lengths.length(self, name: Str, whole: F64) -> F64? {
  match parse_length(try @element.attributes.get(name)) {
    some(:px(px)) => px
    some(:percent(percent)) => whole * percent / 100.0
    some(:other_unit) => fail unsupported("The unit of the {name} of {@element.label()}")
    none => fail broken("The {name} of {@element.label()}")
  }
}
