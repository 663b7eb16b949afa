// Converts an SVG file into a drawing. The file is read more than once, since a `<style>` applies
// to what comes before it too.
import ../drawing { Layer, max_layers, max_segments }
import ./color { Color }
import ./css { Sheet }
import ./look { Look }
import ./outline { Shape }
import ./page { Page }
import ./pen { Pen }
import ./refusal { broken, Refusal, unsupported }
import ./rounding { Placement }
import ./transform_list
import ./xml { Element, Reader }

// Each listed color's layer, in the order that they're cut, or none if it's skipped.
pub type Palette = Map<Color, Layer?>

// Adds each visible shape to its color's layer, and returns the layers that have anything to cut.
pub fn convert(text: Str, take palette: Palette) -> List<Layer> uses nothing {
  xml.check(text)
  var reader = Reader(text)
  some(:open(root)) = reader.next() else panic("well-formed XML begins with its root")
  if root.namespace is not :svg or root.name != "svg" {
    fail Refusal { reason: :bad_svg, message: "The file's root isn't an svg element." }
  }

  var walk = Walk { page: Page.of(root), sheet: sheet_of(text), palette }
  walk.visit_all(text)
  if walk.hidden_use is some(label) and sets_anything_visible(text, walk.sheet) {
    fail unsupported("The {label}")
  }

  walk.into_layers()
}

type Walk {
  page: Page,
  sheet: Sheet,
  palette: Palette,
  segment_count: Int = 0,
  unlisted: Set<Color> = Set(),
  hidden_use: Text? = none,  // the label of one that `visibility` hides
}

// What an element passes on to those inside it.
type Context {
  look: Look,
  to_machine: Placement,
  text: Text? = none,  // the label of the text that it's part of
}

// Visible text is refused, but only once something is found in it.
fn Context.visible_text(self) -> read Text? {
  if @look.is_visible { @text } else { none }
}

fn Walk.visit_all(edit self, text: Str) {
  var reader = Reader(text)
  var contexts: List<Context> = [Context { look: Look.initial(), to_machine: @page.to_machine }]
  while reader.next() is some(event) {
    match event {
      :open(element) => match @visit(element, contexts[contexts.size - 1], contexts.size == 1) {
        some(context) => contexts.push(context)
        none => reader.skip_element()
      }
      :close => _ = contexts.pop()
      :text(characters) => {
        label = contexts[contexts.size - 1].visible_text() else continue
        if not characters.is_blank() { fail unsupported("The {label}") }
      }
    }
  }
}

// Returns none if nothing inside the element matters.
fn Walk.visit(edit self, element: Element, parent: Context, is_root: Bool) -> Context? {
  if element.namespace is not :svg or is_never_drawn(element.name) { return none }
  is_text = element.name is "text" | "tspan" | "textPath"
  if parent.visible_text() is some(label) {
    if not is_text and element.name != "a" { fail unsupported("The {label}") }
    return parent
  }

  var look = try parent.look.of_child(element, @sheet.style_of(element))
  shape = Shape.from_name(element.name)
  if shape is not none and not look.is_visible { return none }

  own = transform_list.parse(element.attributes.get("transform") else "")
    else fail broken("The transform of {element.label()}")
  if own.flattens() and look.is_supported() { return none }

  // Programs disagree about what a root's transform means.
  if is_root and own != Placement() { look.obstruct("a transform on the root") }
  to_machine = parent.to_machine.after(own)

  if shape is some(kind) {
    if not @cut(kind, element, Context { look, to_machine }) { return none }
    look.obstruct("a shape inside {element.label()}")
  } else if not is_root and element.name is not "g" | "a" {
    if look.is_visible and not is_text { fail unsupported("The {element.label()}") }

    // What's inside may be visible again.
    look.obstruct("the {element.label()}")
    if element.name == "use" { @hidden_use = element.label() }
  }

  Context { look, to_machine, text: if is_text { element.label() } else { parent.text } }
}

// Returns false if the shape's color is skipped or isn't listed.
fn Walk.cut(edit self, shape: Shape, element: Element, context: Context) -> Bool {
  color = context.look.color_of(element)
  some(some(layer)) = edit @palette.get(color) else {
    if not @palette.has(color) { @unlisted.add(color) }

    // It may be unsupported, but it may not be broken.
    outline.trace(
      shape,
      element,
      @page.viewport,
      _ => {},
    ) catch Refusal { reason: :unsupported, .. } {}
    return false
  }

  context.look.check_supported(element)
  var pen = Pen(@page.size, max_segments - @segment_count)
  outline.trace(shape, element, @page.viewport, piece => {
    context.to_machine.place(piece, element, placed => {
      pen.draw(placed) catch Refusal { reason: :off_page, .. } {
        fail Refusal {
          reason: :off_page,
          message: "The {element.label()} goes more than 0.1 mm off the page.",
        }
      }
    })
  })

  @segment_count += pen.segments.size
  layer.segments.extend(pen.segments)
  true
}

fn Walk.into_layers(take self) -> List<Layer> {
  if not @unlisted.is_empty() {
    names = @unlisted.map(color => color.spelling()).join(", ")
    fail Refusal {
      reason: :unknown_color,
      message: "These colors need a layer, or to be skipped: {names}.",
    }
  }

  var layers = @palette.filter_map((_, layer) => layer)
  layers.retain(layer => not layer.segments.is_empty())
  if layers.is_empty() {
    fail Refusal { reason: :nothing_to_cut, message: "There's nothing to cut." }
  }

  if layers.size > max_layers {
    fail Refusal { reason: :bad_request, message: "A job may have {max_layers} layers." }
  }

  layers
}

// Definitions and descriptions.
table is_never_drawn(name: Str) -> Bool {
  "defs" or "symbol" or "style" or "title" or "desc" or "metadata" or "view" => true
  "clipPath" or "mask" or "marker" or "filter" or "pattern" or "hatch" => true
  "linearGradient" or "radialGradient" or "meshgradient" or "solidcolor" => true
  "font" or "font-face" or "color-profile" or "cursor" => true
  else => false
}

// A style applies wherever it is, even among definitions or in a hidden group.
fn sheet_of(text: Str) -> Sheet {
  var reader = Reader(text), sheet = Sheet()
  while reader.next() is some(event) {
    :open(element) = event else continue
    if acts_on_others(element) { fail unsupported("The {element.label()}") }
    if element.namespace is :svg and element.name == "style" {
      sheet.read(text_inside(edit reader))
    }
  }

  sheet
}

// Whether it could change any shape, in a way that isn't followed here.
fn acts_on_others(element: Element) -> Bool {
  attributes = element.attributes
  match (element.namespace, element.name) {
    (:svg, "script") | (:html, "script" | "style" | "link") => true
    (:svg, "style") => {
      (attributes.get("type") else "") is not "" | "text/css"
        or (attributes.get("media") else "") is not "" | "all" | "screen"
    }
    (:svg, "set" | "animate" | "animateMotion" | "animateTransform") => {
      attributes.any((name, _) => name.ends_with("href"))
    }
    else => false
  }
}

fn text_inside(edit reader: Reader) -> Text {
  var text = ""
  loop {
    match take reader.next() {
      some(:text(more)) => if text.is_empty() { text = more } else { text.add(more) }
      some(:open(_)) => reader.skip_element()
      some(:close) | none => return text
    }
  }
}

// If so, a `use` that's hidden might still show it.
fn sets_anything_visible(text: Str, sheet: Sheet) -> Bool {
  var reader = Reader(text)
  while reader.next() is some(event) {
    :open(element) = event else continue
    declarations = sheet.style_of(element).declarations
    if declarations.any(it => it.property is :visibility and it.value is not :hidden | :inherit) {
      return true
    }
  }

  false
}
