// How an element appears, given its own style and those of the elements around it.
import ./color { Color }
import ./css { Style }
import ./properties { Property }
import ./refusal { unsupported }
import ./xml { Element }

pub type Look {
  pub readonly is_visible: Bool = true,
  stroke: Color = :no_stroke,
  obstacles: List<Obstacle> = [],
}

// Something unsupported, which matters only once it reaches a shape that's to be cut.
type Obstacle { property: Property, what: Frozen<Text> }

// What the root inherits.
pub fn Look.initial() -> Look { Look {} }

// The look of an element that's inside this one. Returns none if neither it nor anything in it is
// displayed.
pub fn Look.of_child(self, element: Element, style: Style) -> Look? {
  var look = self
  for declaration in style.declarations {
    property = declaration.property
    if declaration.value is :inherit { continue }
    if property is :transform_option and not element.attributes.has("transform") { continue }

    // A child can turn off the dashes that it inherits, but it can't get out of a clip or a mask.
    if property.is_inherited { look.obstacles.retain(it => it.property != property) }
    if property is :visibility { look.is_visible = declaration.value is not :hidden }
    match declaration.value {
      :color(color) => look.stroke = color
      :unsupported(what) => look.obstruct("{what} on {element.label()}", property)
      :hidden => if property is :display { return none }
      :plain | :inherit => {}
    }
  }

  for condition in ["systemLanguage", "requiredExtensions"] {
    if element.attributes.has(condition) { look.obstruct("{condition} on {element.label()}") }
  }

  look
}

pub fn Look.obstruct(edit self, take what: Text, property: Property = :other) {
  // Behind one that can't be undone, another makes no difference.
  if property is not :stroke and @obstacles.any(it => not it.property.is_inherited) { return }
  @obstacles.push(Obstacle { property, what: Frozen.of(what) })
}

pub fn Look.is_supported(self) -> Bool { @obstacles.is_empty() }

// Fails if the stroke isn't a plain color, since then nobody could say whether it's skipped.
pub fn Look.color_of(self, shape: Element) -> Color {
  if @obstacles.first_where(it => it.property is :stroke) is some(obstacle) {
    obstacle.refuse(shape)
  }

  @stroke
}

pub fn Look.check_supported(self, shape: Element) {
  if @obstacles.first() is some(obstacle) { obstacle.refuse(shape) }
}

fn Obstacle.refuse(self, shape: Element) {
  fail unsupported("The {shape.label()} can't be cut: {@what}")
}
