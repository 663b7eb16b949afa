// Converts an SVG file into a drawing. The file is read more than once, since a `<style>` applies
// to what comes before it too.
import ../drawing { Layer, max_layers, max_segments }
import ./color { Color }
import ./css { Sheet }
import ./kind { Kind }
import ./look { Look }
import ./outline { Shape }
import ./page { Page }
import ./pen { Pen }
import ./refusal { broken, Refusal, unsupported }
import ./rounding { Placement }
import ./style_elements { sheet_of }
import ./transform_list
import ./xml { Element, Reader }

// Each listed color's layer, in the order that they're cut, or none if it's skipped.
pub type Palette = Map<Color, Layer?>

// Adds each visible shape to its color's layer, and returns the layers that have anything to cut.
pub fn convert(file: Str, take palette: Palette) -> List<Layer> uses nothing {
  xml.check(file)
  var reader = Reader(file)
  some(:open(root)) = reader.next() else panic("well-formed XML begins with its root")
  if root.namespace is not :svg or root.name != "svg" {
    fail Refusal { reason: :bad_svg, message: "The file's root isn't an svg element." }
  }

  var walk = Walk { page: Page.of(root), sheet: sheet_of(file), palette }
  if walk.root_context(root) is some(context) { walk.visit_all(edit reader, context) }
  walk.check_hidden_clone(file)
  walk.into_layers()
}

type Walk {
  page: Page,
  sheet: Sheet,
  palette: Palette,
  segment_count: Int = 0,
  unlisted: Set<Color> = Set(),
  hidden_clone: Text? = none,  // the label of the last that `visibility` hid
}

// What an element passes on to those inside it.
type Context {
  look: Look,
  to_machine: Placement,
  hidden_text: Frozen<Text>? = none,  // the label of the hidden text that it's part of
}

// What's to be done with the inside of an element that has been visited.
type Inside =
  | visit(Context)
  | skip
  | must_be_blank(Text)  // or else the text with this label is refused

// Visits all that's inside the root, which the reader has just opened.
fn Walk.visit_all(edit self, edit reader: Reader, take root: Context) {
  var contexts: List<Context> = [root]
  while reader.next() is some(event) {
    match event {
      :open(element) => match take @visit(element, contexts[contexts.size - 1]) {
        :visit(context) => contexts.push(context)
        :skip => reader.skip_element()
        :must_be_blank(label) => skip_blank_text(edit reader, label)
      }
      :close => _ = contexts.pop()
      :text(_) => {}
    }
  }
}

fn Walk.visit(edit self, element: Element, parent: Context) -> Inside {
  kind = Kind.of(element)
  context = @context_of(element, kind, parent) else return :skip
  match kind {
    :shape(shape) => @visit_shape(shape, element, context)
    :group | :link => visit_group(context)
    :text => visit_text(element, context)
    :clone => @visit_clone(element, context)
    :other => :visit(require_hidden(element, context))
    :never_drawn => :skip
  }
}

// Returns none if neither the element nor anything inside it could be seen.
fn Walk.context_of(self, element: Element, kind: Kind, parent: Context) -> Context? {
  if kind is :never_drawn { return none }
  look = try parent.look.of_child(element, @sheet.style_of(element))
  if kind is :shape(_) and not look.is_visible { return none }

  to_machine = parent.to_machine.after(try own_placement(element, look))
  Context { look, to_machine, hidden_text: parent.hidden_text }
}

// The same for the root.
fn Walk.root_context(self, root: Element) -> Context? {
  var look = try Look.initial().of_child(root, @sheet.style_of(root))
  own = try own_placement(root, look)

  // Programs disagree about what a root's transform means.
  if own != Placement() { look.obstruct("a transform on the root") }
  Context { look, to_machine: @page.to_machine.after(own) }
}

// Returns none if the element's transform hides it. Something unsupported might undo that.
fn own_placement(element: Element, look: Look) -> Placement? {
  own = transform_list.parse(element.attributes.get("transform") else "")
    else fail broken("The transform of {element.label()}")
  if own.flattens() and look.is_supported() { none } else { own }
}

// Cuts the shape, unless its color is skipped or isn't listed.
fn Walk.visit_shape(edit self, shape: Shape, element: Element, take context: Context) -> Inside {
  color = context.look.color_of(element)
  some(some(layer)) = edit @palette.get(color) else {
    if not @palette.has(color) { @unlisted.add(color) }
    outline.check_unbroken(shape, element, @page.viewport)
    return :skip
  }

  context.look.check_supported(element)
  var pen = Pen(element, @page.size, max_segments - @segment_count)
  outline.trace(shape, element, @page.viewport, piece => {
    context.to_machine.place(piece, element, placed => pen.draw(placed))
  })

  @segment_count += pen.segments.size
  layer.segments.extend(pen.segments)
  context.look.obstruct("a shape inside {element.label()}")
  :visit(context)
}

// An element that isn't supported has to be hidden. What's inside it may be visible again, and then
// can't be cut.
fn require_hidden(element: Element, take context: Context) -> Context {
  if context.look.is_visible { fail unsupported("The {element.label()}") }
  context.look.obstruct("the {element.label()}")
  context
}

// Text can't be cut, but editors leave empty text behind. So it has to be blank wherever it shows.
fn visit_text(element: Element, take context: Context) -> Inside {
  if context.look.is_visible { return :must_be_blank(element.label()) }
  :visit(Context { ..require_hidden(element, context), hidden_text: Frozen.of(element.label()) })
}

// A group or a link in hidden text may make its characters show again.
fn visit_group(take context: Context) -> Inside {
  if context.look.is_visible and context.hidden_text is some(label) {
    return :must_be_blank("{label}")
  }

  :visit(context)
}

// Passes over the rest of the element that's open, and fails if it has anything to show.
fn skip_blank_text(edit reader: Reader, label: Str) {
  var depth = 1
  while depth > 0 and reader.next() is some(event) {
    match event {
      :open(element) => match Kind.of(element) {
        :text | :link => depth += 1
        :never_drawn => reader.skip_element()
        :shape(_) | :group | :clone | :other => fail unsupported("The {label}")
      }
      :close => depth -= 1
      :text(characters) => if not characters.is_blank() { fail unsupported("The {label}") }
    }
  }
}

fn Walk.visit_clone(edit self, element: Element, take context: Context) -> Inside {
  inside = require_hidden(element, context)
  @hidden_clone = element.label()
  :visit(inside)
}

// A hidden clone still shows any part of its original that's set to be visible. Clones aren't
// followed, so that could be anything in the file. This reads it again, so it's done once, at the
// end.
fn Walk.check_hidden_clone(self, file: Str) {
  label = @hidden_clone else return
  var reader = Reader(file)
  while reader.next() is some(event) {
    :open(element) = event else continue
    declarations = @sheet.style_of(element).declarations
    if declarations.any(it => it.property is :visibility and it.value is not :hidden | :inherit) {
      fail unsupported("The {label}")
    }
  }
}

fn Walk.into_layers(take self) -> List<Layer> {
  if not @unlisted.is_empty() {
    names = @unlisted.map(color => color.spelling()).join(", ")
    fail Refusal {
      reason: :unknown_color,
      message: "These colors need a layer, or to be skipped: {names}.",
    }
  }

  var layers = @palette.filter_map((_, layer) => layer)
  layers.retain(layer => not layer.segments.is_empty())
  if layers.is_empty() {
    fail Refusal { reason: :nothing_to_cut, message: "There's nothing to cut." }
  }

  if layers.size > max_layers {
    fail Refusal { reason: :bad_request, message: "A job may have {max_layers} layers." }
  }

  layers
}
