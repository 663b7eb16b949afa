// What each element is to the converter.
import ./outline { Shape }
import ./xml { Element }

pub type Kind =
  | shape(Shape)
  | group
  | link         // a group that may also be part of a text
  | text         // or a part of one
  | clone        // a `use`
  | never_drawn  // a definition, a description or an editor's own
  | other

pub fn Kind.of(element: Element) -> Kind {
  if element.namespace is not :svg { return :never_drawn }
  if Shape.from_name(element.name) is some(shape) { :shape(shape) } else { named(element.name) }
}

table named(name: Str) -> Kind {
  "g"                             => :group
  "a"                             => :link
  "text" or "tspan" or "textPath" => :text
  "use"                           => :clone
  "defs" or "symbol" or "style" or "title" or "desc" or "metadata" or "view" => :never_drawn
  "clipPath" or "mask" or "marker" or "filter" or "pattern" or "hatch" => :never_drawn
  "linearGradient" or "radialGradient" or "meshgradient" or "solidcolor" => :never_drawn
  "font" or "font-face" or "color-profile" or "cursor" => :never_drawn
  else                            => :other
}
