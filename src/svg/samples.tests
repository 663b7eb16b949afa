// Helpers for the tests in this folder.
import ../drawing { Layer, Segment, Vector }
import ./color { Color }
import ./document { Palette }
import ./piece { Piece }
import ./xml { Element, Reader }

pub fn element_in(text: Str) -> Element {
  var reader = Reader(text)
  some(:open(element)) = reader.next() else panic("the text begins with a tag")
  element
}

// Such as "1.5,-2", to the micron.
pub fn shown(point: Vector) -> Text { "{point.x.round_to(3) + 0.0},{point.y.round_to(3) + 0.0}" }

// A piece's start, its middle if it's curved, and its end.
pub fn shown_piece(piece: Piece) -> Text {
  middle = if piece.course is :straight { "" } else { "~{shown(piece.at(0.5))}" }
  "{shown(piece.from)}{middle}>{shown(piece.at(1.0))}"
}

pub fn distance_to_cut(point: Vector, segments: [Segment]) -> F64 {
  segments.map(segment => distance_to_segment(point, segment)).min() else F64.infinity()
}

fn distance_to_segment(point: Vector, segment: Segment) -> F64 {
  (from, to) = (segment.start().place, segment.end().place)
  to_ends = min(point.distance_to(from), point.distance_to(to))
  match segment {
    :line(_) => {
      (offset, heading) = (point.minus(from), segment.start().heading)
      is_beside = 0.0 <= offset.dot(heading) <= segment.length()
      if is_beside { offset.dot(heading.turned()).abs() } else { to_ends }
    }
    :arc(arc) => {
      offset = point.minus(Vector { x: arc.center.0, y: arc.center.1 })
      turned = (offset.y.atan2(offset.x).to_degrees() - arc.start_angle) * arc.sweep.sign()
      is_beside = turned.floor_mod(360.0) <= arc.sweep.abs()
      if is_beside { (offset.length() - arc.radius).abs() } else { to_ends }
    }
  }
}

// A file whose page is 200 by 100 mm, and whose units are millimeters.
pub fn file_with(content: Str) -> Text {
  `<svg xmlns="http://www.w3.org/2000/svg" width="200mm" height="100mm" viewBox="0 0 200 100">`
    + content
    + "</svg>"
}

pub const blue: Color = :rgb(0x0000ff)
pub const empty_layer = Layer { speed: 15.0, power: 50, passes: 1, segments: [] }

// Cuts red, and then any other colors that are to be cut.
pub fn red_palette(also_cut: [Color] = [], skipped: [Color] = []) -> Palette {
  var palette: Palette = Map.of_pairs([(:rgb(0xff0000), empty_layer)])
  for color in also_cut { palette[color] = empty_layer }
  for color in skipped { palette[color] = none }
  palette
}
