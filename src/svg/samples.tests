// Helpers for the tests in this folder.
import ../drawing { Vector }
import ./piece { Piece }
import ./xml { Element, Reader }

pub fn element_in(text: Str) -> Element {
  var reader = Reader(text)
  some(:open(element)) = reader.next() else panic("the text begins with a tag")
  element
}

// Such as "1.5,-2", to the micron.
pub fn shown(point: Vector) -> Text { "{point.x.round_to(3) + 0.0},{point.y.round_to(3) + 0.0}" }

// A piece's start, its middle if it's curved, and its end.
pub fn shown_piece(piece: Piece) -> Text {
  middle = if piece.course is :straight { "" } else { "~{shown(piece.at(0.5))}" }
  "{shown(piece.from)}{middle}>{shown(piece.at(1.0))}"
}
