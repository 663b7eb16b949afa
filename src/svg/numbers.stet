// Reads the numbers and lengths in an attribute.
import scan { Scanner }
import ./white_space { spaces }

const digits = ascii_set("0123456789")
const signs = ascii_set("+-")

pub const mm_per_px = 25.4 / 96.0

// Passes over white space with at most one comma in it, and returns whether there was a comma.
pub fn skip_separator(edit input: Scanner) -> Bool {
  has_comma = input.eat_token(",")
  input.skip_while(spaces)
  has_comma
}

// A number ends wherever another could begin, so "1.5.5-2" is three.
pub fn read_number(edit input: Scanner) -> F64? {
  input.skip_while(spaces)
  start = input.offset()
  input.skip_while(signs)
  input.skip_while(digits)
  if input.eat(".") { input.skip_while(digits) }

  // The "e" of a unit such as "em" isn't an exponent.
  if input.rest.get(1) is some('0'..='9' | '+' | '-') and (input.eat("e") or input.eat("E")) {
    input.skip_while(signs)
    input.skip_while(digits)
  }

  input.text_since(start).to_float()
}

// Returns none if the text isn't a list of numbers, or has more than `most`.
pub fn parse_numbers(text: Str, most: Int) -> List<F64>? {
  var input = scan.new(text), numbers = List<F64>()
  while numbers.size < most {
    numbers.push(try read_number(edit input))
    if not skip_separator(edit input) and input.is_at_end() { return numbers }
  }

  none
}

pub type Length =
  | px(F64)
  | percent(F64)
  | other_unit  // one that depends on a font or a window

pub fn parse_length(text: Str) -> Length? {
  var input = scan.new(text.trim())
  number = try read_number(edit input)
  match input.rest.lower_ascii() {
    "" | "px" => :px(number)
    "mm" => :px(number / mm_per_px)
    "cm" => :px(number * 10.0 / mm_per_px)
    "in" => :px(number * 96.0)
    "pt" => :px(number * 96.0 / 72.0)
    "pc" => :px(number * 16.0)
    "%" => :percent(number)
    "em" | "rem" | "ex" | "ch" | "q" | "vw" | "vh" | "vmin" | "vmax" => :other_unit
    else => none
  }
}
