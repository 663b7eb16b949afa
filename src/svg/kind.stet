// What each element is to the converter.
import ./outline { Shape }
import ./xml { Element }

pub type Kind =
  | shape(Shape)
  | group
  | link         // a group that may also be part of a text
  | text         // or a part of one
  | clone        // a `use`
  | never_drawn  // a definition, a description or an editor's own
  | other

pub fn Kind.of(element: Element) -> Kind {
  if element.namespace is :svg { named(element.name) } else { :never_drawn }
}

fn named(name: Str) -> Kind {
  match name {
    "g" => :group
    "a" => :link
    "text" | "tspan" | "textPath" => :text
    "use" => :clone
    "defs" | "symbol" | "style" | "title" | "desc" | "metadata" | "view" => :never_drawn
    "clipPath" | "mask" | "marker" | "filter" | "pattern" | "hatch" => :never_drawn
    "linearGradient" | "radialGradient" | "meshgradient" | "solidcolor" => :never_drawn
    "font" | "font-face" | "color-profile" | "cursor" => :never_drawn
    else => if Shape.from_name(name) is some(shape) { :shape(shape) } else { :other }
  }
}
