// A stroke's color, which says what layer a shape is in.
import colors

pub type Color = no_stroke | rgb(u32)

// No color needs more bytes, and `colors.parse` can take ten times a text's size in memory.
const longest_spelling = 200

// Reads `#rgb`, `#rrggbb`, `rgb()`, a CSS name or `none`. One that's see-through isn't read, or
// `transparent` would be cut as black.
pub fn parse(text: Str) -> Color? {
  if text.trim().size > longest_spelling { return none }
  lower = text.trim().lower_ascii()
  if lower == "none" { return :no_stroke }

  is_hex = lower.starts_with("#") and lower.size is 4 | 7
  if not (is_hex or lower.starts_with("rgb(") or lower.bytes.all(byte => byte.is_letter())) {
    return none
  }

  color = try colors.parse(lower)
  if color.alpha() == 255 { :rgb(color.rgba >> 8) } else { none }
}

pub fn Color.spelling(self) -> Text {
  match self {
    :no_stroke => "none"
    :rgb(value) => "#{value.hex(6)}"
  }
}
