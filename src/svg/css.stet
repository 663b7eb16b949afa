// Reads style sheets, and ranks what an element's attributes, classes and `style` declare.
// properties.stet knows what each declaration means.
import html/css_syntax { cut_outside }
import ./css_text { OddCss, simplify, strip_charset }
import ./properties { Property, Setting, Value }
import ./refusal { excerpt, too_complex, unsupported }
import ./xml { Element }

// The highest rank wins. It says whether the declaration is important, and then how late it comes.
type Rank = (Bool, Int)

pub type Declaration { pub readonly property: Property, pub readonly value: Value, rank: Rank }

// Has the winning declaration of each property that has any.
pub type Style { pub readonly declarations: List<Declaration> = [] }

fn Style.add(edit self, new: Declaration) {
  edit known =
    @declarations.first_where(it => it.property == new.property) else return @declarations.push(new)

  if new.rank >= known.rank { known = new }
}

fn Style.add_all(edit self, other: Style) {
  for declaration in other.declarations { @add(declaration) }
}

fn Style.declare(edit self, setting: Setting, rank: Rank) {
  @add(Declaration { property: setting.property, value: setting.value, rank })
}

// Reads a list such as "stroke: red; fill: none", which has been simplified.
fn Style.read(edit self, list: Str, order: Int) {
  var rest: Str? = list
  while rest is some(remaining) {
    (declaration, later) = cut_outside(remaining, ";")
    rest = later
    (spelled, after) = declaration.cut(':')
    name = spelled.trim().lower_ascii()
    (before, priority) = (after else "").cut_last('!')
    is_important = priority?.trim().lower_ascii() == "important"
    text = (if is_important { before } else { after else "" }).trim()
    rank = (is_important, order)

    // These two could recolor a shape that seems to be skipped, or show one that seems hidden.
    if declaration.has('{') { fail OddCss { what: "A nested rule" } }
    if name == "all" { fail OddCss { what: "The property all" } }

    properties.read_css(name, text, setting => @declare(setting, rank))
  }
}

// This bounds a sheet's memory. A rule's declarations count once for each of its classes.
const max_declarations = 100_000

// The rules of all of a file's `<style>` elements.
pub type Sheet { classes: Map<Text, Style> = Map(), declaration_count: Int = 0 }

pub fn Sheet.new() -> Sheet { Sheet {} }

pub fn Sheet.read(edit self, css: Str) {
  @read_rules(simplify(css)) catch OddCss(odd) { fail unsupported("{odd.what} in a style sheet") }
}

fn Sheet.read_rules(edit self, text: Str) {
  var rest = text.trim()
  while not rest.is_empty() {
    if strip_charset(rest) is some(rules) {
      rest = rules.trim_start()
      continue
    }

    (selectors, after) = cut_outside(rest, "\{")
    (block, later) = cut_outside(after else "", "}")
    @add_rule(selectors.trim(), block)
    rest = (later else "").trim_start()
  }
}

fn Sheet.add_rule(edit self, selectors: Str, block: Str) {
  if selectors == "@font-face" { return }
  if selectors.has('@') { fail unsupported("The style rule {excerpt(selectors)}") }

  var style = Style {}
  style.read(block, @declaration_count + 1)
  if style.declarations.is_empty() { return }

  for selector in selectors.split(',') {
    class =
      class_in(selector.trim()) else fail unsupported("The selector {excerpt(selector.trim())}")
    @declaration_count += style.declarations.size
    if @declaration_count > max_declarations {
      fail too_complex(max_declarations, "styles for classes")
    }

    if edit @classes.get(class) is some(known) {
      known.add_all(style)
    } else {
      @classes[class] = style
    }
  }
}

fn class_in(selector: Str) -> Str? {
  name = try selector.strip_prefix(".")
  first = try name.trim_prefix("-").get(0)
  if name.bytes.all(css_syntax.is_ident_byte) and not first.is_digit() { name } else { none }
}

// Attributes give way to classes, and those to the `style`.
pub fn Sheet.style_of(self, element: Element) -> Style {
  var style = Style {}
  for name, text in element.attributes {
    if properties.read_attribute(name, text) is some(setting) { style.declare(setting, (false, 0)) }
  }

  for class in (element.attributes.get("class") else "").words() {
    if @classes.get(class) is some(declared) { style.add_all(declared) }
  }

  if element.attributes.get("style") is some(list) {
    style.read(simplify(list), Int.max_value()) catch OddCss(odd) {
      fail unsupported("{odd.what} in the style of {element.label()}")
    }
  }

  style
}
