// Finds the elements that act on a whole file: its style sheets, which are read, and its scripts
// and the like, which are refused.
import ./css { Sheet }
import ./refusal { unsupported }
import ./xml { Element, Reader }

// A style applies wherever it is, even among definitions or in a hidden group.
pub fn sheet_of(file: Str) -> Sheet {
  var reader = Reader(file), sheet = Sheet()
  while reader.next() is some(event) {
    :open(element) = event else continue
    if acts_on_others(element) { fail unsupported("The {element.label()}") }
    if element.namespace is :svg and element.name == "style" { sheet.read(css_inside(edit reader)) }
  }

  sheet
}

// Whether it could change any shape, in a way that isn't followed here.
fn acts_on_others(element: Element) -> Bool {
  attributes = element.attributes
  match (element.namespace, element.name) {
    (:svg, "script") | (:html, "script" | "style" | "link") => true
    (:svg, "style") => {
      (attributes.get("type") else "") is not "" | "text/css"
        or (attributes.get("media") else "") is not "" | "all" | "screen"
    }
    (:svg, "set" | "animate" | "animateMotion" | "animateTransform") => {
      attributes.any((name, _) => name.ends_with("href"))
    }
    else => false
  }
}

fn css_inside(edit reader: Reader) -> Text {
  var css = ""
  loop {
    match take reader.next() {
      some(:text(more)) => if css.is_empty() { css = more } else { css.add(more) }
      some(:open(_)) => reader.skip_element()
      some(:close) | none => return css
    }
  }
}
