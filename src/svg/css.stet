// Works out what an element's attributes, classes and `style` declare about how it's cut.
import html/css_syntax { cut_outside }
import ./color { Color }
import ./css_text { OddCss, simplify }
import ./refusal { excerpt, too_complex, unsupported }
import ./xml { Element }

// The properties that can change a cut. The last two each stand for several rare ones.
pub table Property | is_inherited: Bool {
  stroke           | true
  visibility       | true
  dashes           | true
  marker_start     | true
  marker_mid       | true
  marker_end       | true
  display          | false
  clip_path        | false
  mask             | false
  filter           | false
  transform_option | false  // matters only on an element that has a transform
  other            | false
}

pub type Value =
  | inherit
  | plain  // shown, solid and so on
  | hidden
  | color(Color)
  | unsupported(Text)  // what to call it in a message

// The highest rank wins. It says whether the declaration is important, and then how late it comes.
type Rank = (Bool, Int)

pub type Declaration { pub readonly property: Property, pub readonly value: Value, rank: Rank }

// Has the winning declaration of each property that has any.
pub type Style { pub readonly declarations: List<Declaration> = [] }

fn Style.add(edit self, new: Declaration) {
  edit known =
    @declarations.first_where(it => it.property == new.property) else return @declarations.push(new)

  if new.rank >= known.rank { known = new }
}

fn Style.add_all(edit self, other: Style) {
  for declaration in other.declarations { @add(declaration) }
}

fn Style.declare(edit self, name: Str, text: Str, rank: Rank) {
  if text.is_empty() or meaning(name, text.lower_ascii()) is not some((property, value)) { return }
  @add(Declaration { property, value, rank })
}

// Reads a list such as "stroke: red; fill: none", which has been simplified.
fn Style.read(edit self, list: Str, order: Int) {
  var rest: Str? = list
  while rest is some(remaining) {
    (declaration, later) = cut_outside(remaining, ";")
    rest = later
    (spelled, after) = declaration.cut(':')
    name = spelled.trim().lower_ascii()
    (before, priority) = (after else "").cut_last('!')
    is_important = priority?.trim().lower_ascii() == "important"
    text = (if is_important { before } else { after else "" }).trim()
    rank = (is_important, order)

    // These two could recolor a shape that seems to be skipped, or show one that seems hidden.
    if declaration.has('{') { fail OddCss { what: "A nested rule" } }
    if name == "all" { fail OddCss { what: "The property all" } }

    if name == "marker" {
      for end in ["start", "mid", "end"] { @declare("marker-{end}", text, rank) }
    } else {
      @declare(standard_name(name), text, rank)
    }
  }
}

// Browsers know only a few properties by a second name, and ignore any other that has this prefix.
fn standard_name(name: Str) -> Str {
  match name.trim_prefix("-webkit-") {
    "clip-path" | "mask" | "mask-image" | "filter" | "transform" | "transform-origin" => {
      name.trim_prefix("-webkit-")
    }
    else => name
  }
}

// Returns none for what can't change a cut, such as a fill or an editor's own property.
fn meaning(name: Str, text: Str) -> (Property, Value)? {
  property = try property_named(name)
  is_default = text is "none" | "initial" | "unset" | "inherit"
  refused: Value = :unsupported(name)
  if property.is_inherited and text is "inherit" | "unset" { return (property, :inherit) }

  value: Value = match property {
    :stroke => stroke_value(text)
    :visibility => match text {
      "hidden" | "collapse" => :hidden
      "visible" | "initial" => :plain
      else => refused
    }
    :display => if text == "none" {
      :hidden
    } else if is_default or is_box_type(text) {
      :plain
    } else {
      refused
    }
    :dashes => if is_default or has_only_zeros(text) { :plain } else { refused }
    :marker_start | :marker_mid | :marker_end | :clip_path | :mask | :filter => {
      if is_default { :plain } else { refused }
    }

    // One of these can't undo another, so those that do nothing are left out.
    :transform_option | :other => {
      if name == "transform" and text != "none" {
        return (:other, :unsupported("a transform in CSS"))
      }

      if does_nothing(name, text) { return none }
      refused
    }
  }

  (property, value)
}

fn property_named(name: Str) -> Property? {
  match name {
    "stroke" => :stroke
    "visibility" => :visibility
    "stroke-dasharray" => :dashes
    "marker-start" => :marker_start
    "marker-mid" => :marker_mid
    "marker-end" => :marker_end
    "display" => :display
    "clip-path" => :clip_path
    "mask" => :mask
    "filter" => :filter
    "transform" | "transform-origin" | "transform-box" => :transform_option
    "d" | "x" | "y" | "width" | "height" | "cx" | "cy" | "r" | "rx" | "ry" => :other
    "translate" | "rotate" | "scale" | "zoom" | "offset" | "offset-path" => :other
    "clip" | "mask-image" | "vector-effect" => :other
    else => none
  }
}

fn is_also_attribute(name: Str) -> Bool {
  name is "transform-origin" | "clip" | "vector-effect"
    or property_named(name) is not none | some(:transform_option | :other)
}

table does_nothing(name: Str, text: Str) -> Bool {
  "vector-effect"    | "none" or "non-scaling-stroke"         => true
  "translate" or "rotate" or "scale" or "mask-image" | "none" => true
  "transform-origin" | "0 0" or "0px 0px"                     => true
  "clip"             | "auto"                                 => true
  _                  | _                                      => false
}

fn stroke_value(text: Str) -> Value {
  if text == "initial" { return :color(:no_stroke) }
  if color.parse(text) is some(known) and not mixes_units(text) { return :color(known) }
  :unsupported(
    if text.starts_with("url(") {
      "a gradient or pattern stroke"
    } else {
      "the stroke {text.first_bytes(30)}"
    }
  )
}

// CSS ignores a color such as rgb(255, 0%, 0), and uses the one that it would have replaced.
fn mixes_units(spelling: Str) -> Bool {
  channels = spelling.split(',').list().first_items(3)
  channels.any(it => it.has('%')) and not channels.all(it => it.has('%'))
}

fn is_box_type(display: Str) -> Bool {
  display is "inline" | "list-item"
    or display.trim_prefix("inline-") is "block" | "flex" | "grid" | "table"
}

fn has_only_zeros(dashes: Str) -> Bool {
  dashes.split(',').all(part => {
    not part.is_blank() and part.words().all(word => is_zero(word.trim_suffix("px")))
  })
}

fn is_zero(number: Str) -> Bool { number.ends_with("0") and number.trim_chars("0") is "" | "." }

// This bounds a sheet's memory. A rule's declarations count once for each of its classes.
const max_declarations = 100_000

// The rules of all of a file's `<style>` elements.
pub type Sheet { classes: Map<Text, Style> = Map(), declaration_count: Int = 0 }

pub fn Sheet.new() -> Sheet { Sheet {} }

pub fn Sheet.read(edit self, css: Str) {
  @read_rules(simplify(css)) catch OddCss(odd) { fail unsupported("{odd.what} in a style sheet") }
}

fn Sheet.read_rules(edit self, text: Str) {
  var rest = text.trim()
  while not rest.is_empty() {
    if (rest.strip_prefix(`@charset "";`) else rest.strip_prefix("@charset '';")) is some(rules) {
      rest = rules.trim_start()
      continue
    }

    (selectors, after) = cut_outside(rest, "\{")
    (block, later) = cut_outside(after else "", "}")
    @add_rule(selectors.trim(), block)
    rest = (later else "").trim_start()
  }
}

fn Sheet.add_rule(edit self, selectors: Str, block: Str) {
  if selectors == "@font-face" { return }
  if selectors.has('@') { fail unsupported("The style rule {excerpt(selectors)}") }

  var style = Style {}
  style.read(block, @declaration_count + 1)
  if style.declarations.is_empty() { return }

  for selector in selectors.split(',') {
    class =
      class_in(selector.trim()) else fail unsupported("The selector {excerpt(selector.trim())}")
    @declaration_count += style.declarations.size
    if @declaration_count > max_declarations {
      fail too_complex(max_declarations, "styles for classes")
    }

    if edit @classes.get(class) is some(known) {
      known.add_all(style)
    } else {
      @classes[class] = style
    }
  }
}

fn class_in(selector: Str) -> Str? {
  name = try selector.strip_prefix(".")
  first = try name.trim_prefix("-").get(0)
  if name.bytes.all(css_syntax.is_ident_byte) and not first.is_digit() { name } else { none }
}

// Attributes give way to classes, and those to the `style`.
pub fn Sheet.style_of(self, element: Element) -> Style {
  var style = Style {}
  for name, value in element.attributes {
    if is_also_attribute(name) { style.declare(name, value.trim(), (false, 0)) }
  }

  for class in (element.attributes.get("class") else "").words() {
    if @classes.get(class) is some(declared) { style.add_all(declared) }
  }

  if element.attributes.get("style") is some(list) {
    style.read(simplify(list), Int.max_value()) catch OddCss(odd) {
      fail unsupported("{odd.what} in the style of {element.label()}")
    }
  }

  style
}
