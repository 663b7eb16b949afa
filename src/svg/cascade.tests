// Writes styles from declarations whose meaning in CSS is known, and works out from those, without
// reading any CSS, whether a shape is to be cut.
import ./document { convert }
import ./samples { blue, file_with, red_palette }

table Setting | property: Str      | value: Str | invalid: Str {
  red         | "stroke"           | "red"      | "rgb(255,0%,0)"
  blue        | "stroke"           | "#00f"     | "rgb(0%,0%,255)"
  hidden      | "display"          | "none"     | "no/**/ne"
  shown       | "display"          | "inline"   | "inline-inline"
  dashed      | "stroke-dasharray" | "2 1"      | "2,,1"
  solid       | "stroke-dasharray" | "0, 0"     | "0px0"
}

table Spelling | has_effect: Bool | is_ordinary: Bool {
  plain        | true             | true
  capitals     | true             | true
  commented    | true             | true
  escaped      | true             | false
  nested       | true             | false
  prefixed     | false            | true
  split        | false            | false
  invalid      | false            | false
}

// What could be taken for the start or the end of something.
table Mark      | text: Str {
  apostrophe    | "'"
  quote         | "\""
  comment_start | "/*"
  comment_end   | "*/"
  parenthesis   | "("
  bracket       | "["
  bracket_end   | "]"
  brace         | "\{"
  brace_end     | "}"
  declaration   | ";stroke:red;"
}

type Marks = List<Mark> where it.size <= 3

// Only the first two have any effect on a cut.
type Declaration =
  | set(Setting, Spelling)
  | reset
  | comment(Marks)
  | string(Marks)
  | quoted_url(Marks)
  | bare_url(Marks)
  | escaped_url(Marks)
  | broken_string
  | crossed_brackets

type Declarations = List<Declaration> where it.size <= 4

// With `rules`, each declaration has a rule of its own.
type Place = attribute | rule | rules

fn joined(marks: [Mark]) -> Text { marks.map(mark => mark.text).join("") }

fn in_quotes(marks: [Mark]) -> Text { "'a\\\r\n" + joined(marks).replace("'", "\\'") + "'" }

fn Setting.spelled(self, spelling: Spelling) -> Text {
  match spelling {
    :plain => "{@property}:{@value}"
    :capitals => " {@property} : {@value} ".upper_ascii()
    :commented => "/**/{@property}/**/:/**/{@value}/**/"
    :escaped => "\\{Int(@property[0]).hex(6)}{@property[1..]}:{@value}"
    :nested => "&\{{@property}:{@value}}"
    :prefixed => "-webkit-{@property}:{@value}"
    :split => "{@property[..3]}/**/{@property[3..]}:{@value}"
    :invalid => "{@property}:{@invalid}"
  }
}

fn Declaration.text(self) -> Text {
  match self {
    :set(setting, spelling) => setting.spelled(spelling)
    :reset => "all:initial"
    :comment(marks) => "/* {joined(marks).replace("*/", "* /")} */"
    :string(marks) => "font-family:{in_quotes(marks)}"
    :quoted_url(marks) => "fill:url( {in_quotes(marks)} )"
    :bare_url(marks) => "fill:URL(#a{joined(marks)})"
    :escaped_url(marks) => "fill:u\\72l(#a{joined(marks)})"
    :broken_string => "font-family:Ann's\n"
    :crossed_brackets => "fill:a(];stroke:red;)"
  }
}

fn Declaration.is_ordinary(self) -> Bool {
  match self {
    :set(_, spelling) => spelling.is_ordinary
    :comment(_) | :string(_) | :quoted_url(_) => true
    :bare_url(marks) => marks.is_empty()
    else => false
  }
}

// A dashed shape can't be cut.
type Outcome = cut | left_out | refused

// The shape's attribute makes it red or blue.
fn outcome_by_css(is_red_at_first: Bool, declarations: [Declaration]) -> Outcome {
  var is_red = is_red_at_first, is_shown = true, is_solid = true
  for declaration in declarations {
    match declaration {
      :set(setting, spelling) if spelling.has_effect => match setting {
        :red | :blue => is_red = setting is :red
        :shown | :hidden => is_shown = setting is :shown
        :solid | :dashed => is_solid = setting is :solid
      }
      :reset => (is_red, is_shown, is_solid) = (false, true, true)
      else => {}
    }
  }

  if not (is_red and is_shown) { :left_out } else if is_solid { :cut } else { :refused }
}

fn in_xml(text: Str) -> Text {
  text.replace("&", "&amp;").replace("'", "&apos;").replace("\r", "&#13;").replace("\n", "&#10;")
}

fn outcome_of(is_red_at_first: Bool, declarations: [Declaration], place: Place) -> Outcome {
  texts = declarations.map(declaration => in_xml(declaration.text()))
  (css, style) = match place {
    :attribute => ("", texts.join(";"))
    :rule => (".a\{{texts.join(";")}}", "")
    :rules => (texts.map(text => ".a\{{text}}").join(""), "")
  }

  stroke = if is_red_at_first { "red" } else { "blue" }
  shapes = "<line stroke='red' x2='9'/><line stroke='{stroke}' y2='9' class='a' style='{style}'/>"
  palette = red_palette(skipped: [blue, :no_stroke])
  layers = convert(file_with("<style>{css}</style>{shapes}"), palette) catch e {
    expect e.reason is :unsupported
    return :refused
  }

  if layers[0].segments.size == 2 { :cut } else { :left_out }
}

fn expect_followed(is_red: Bool, declarations: [Declaration], place: Place) {
  outcome = outcome_of(is_red, declarations, place)
  may_refuse = not declarations.all(declaration => declaration.is_ordinary())
  expect outcome == outcome_by_css(is_red, declarations) or (outcome is :refused and may_refuse)
}

test "a shape is cut just if CSS says so, and only an odd style is refused" (
  is_red: Bool,
  declarations: Declarations,
  place: Place,
) {
  expect_followed(is_red, declarations, place)
}

test "no declaration changes what's made of the ones around it" (odd: Declaration, place: Place) {
  for setting in Setting.all {
    for is_red in [true, false] {
      plain: Declaration = :set(setting, :plain)
      expect_followed(is_red, [plain, odd], place)
      expect_followed(is_red, [odd, plain], place)
    }
  }
}
