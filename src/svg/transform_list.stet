// Reads a `transform` attribute.
import scan
import ./numbers { parse_numbers, skip_separator }
import ./rounding { Placement }
import ./transform { rotation, skew_x, skew_y, Transform }

// Reads a list such as "translate(10,10) scale(2)".
pub fn parse(text: Str) -> Placement? {
  var input = scan.new(text.trim()), whole = Placement()
  if input.rest is "" | "none" { return whole }

  loop {
    name = input.eat_until('(').trim_end()
    if not input.eat("(") { return none }
    arguments = try parse_numbers(input.eat_until(')'), 6)
    if not input.eat(")") { return none }
    whole = whole.after(try named(name, arguments))
    if not skip_separator(edit input) and input.is_at_end() { return whole }
  }
}

fn named(name: Str, arguments: [F64]) -> Placement? {
  match (name, arguments) {
    ("matrix", [a, b, c, d, e, f]) => Placement(Transform { a, b, c, d, e, f })
    ("translate", [x]) => translation(x, 0.0)
    ("translate", [x, y]) => translation(x, y)
    ("scale", [factor]) => Placement(Transform { a: factor, d: factor })
    ("scale", [x, y]) => Placement(Transform { a: x, d: y })
    ("rotate", [degrees]) => Placement(rotation(degrees), degrees)
    ("rotate", [degrees, x, y]) => {
      translation(x, y).after(Placement(rotation(degrees), degrees)).after(translation(-x, -y))
    }
    ("skewX", [degrees]) => Placement(skew_x(degrees), degrees)
    ("skewY", [degrees]) => Placement(skew_y(degrees), degrees)
    else => none
  }
}

fn translation(x: F64, y: F64) -> Placement { Placement(Transform { e: x, f: y }) }
