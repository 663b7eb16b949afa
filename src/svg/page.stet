// The page's size, and where the file's coordinates fall on the machine.
import ../drawing { Vector }
import ./numbers { mm_per_px, parse_length, parse_numbers }
import ./refusal { broken, Refusal }
import ./rounding { Placement }
import ./transform { Transform }
import ./xml { Element }

pub data Page {
  size: Vector,      // in mm
  viewport: Vector,  // in the file's units. Percentages are of this.
  to_machine: Placement,
}

pub fn Page.of(root: Element) -> Page {
  size_px = Vector { x: side(root, "width"), y: side(root, "height") }
  size = size_px.times(mm_per_px)

  // A file's y runs down from the top of the page, and the machine's runs up from the bottom.
  from_px = Placement(Transform { a: mm_per_px, d: -mm_per_px, f: size.y })
  view_box = root.attributes.get("viewBox")
    else return Page { size, viewport: size_px, to_machine: from_px }

  some([x, y, width, height]) = parse_numbers(view_box, 4) else fail broken("The viewBox")
  if width <= 0.0 or height <= 0.0 { fail broken("The viewBox") }
  viewport = Vector { x: width, y: height }
  fitted = fit(viewport, size_px, root.attributes.get("preserveAspectRatio") else "xMidYMid")
    else fail broken("The preserveAspectRatio")

  to_machine = from_px.after(Placement(fitted)).after(Placement(Transform { e: -x, f: -y }))
  Page { size, viewport, to_machine }
}

// In px.
fn side(root: Element, name: Str) -> F64 {
  if parse_length(root.attributes.get(name) else "") is some(:px(px))
      and 0.0 < px < F64.infinity() {
    return px
  }

  fail Refusal {
    reason: :no_size,
    message: "The file needs a positive {name}, in mm, cm, in, pt, pc or px.",
  }
}

// Scales and aligns a box on the page, by a rule such as "xMinYMax slice".
fn fit(box: Vector, page: Vector, rule: Str) -> Transform? {
  (across, down) = (page.x / box.x, page.y / box.y)
  (alignment, scale) = match rule.trim().trim_prefix("defer ").words_n(3) {
    [word] | [word, "meet"] => (word, min(across, down))
    [word, "slice"] => (word, max(across, down))
    else => return none
  }

  if alignment == "none" { return Transform { a: across, d: down } }
  (x_part, y_part) = (try alignment.strip_prefix("x")).cut('Y')
  Transform {
    a: scale,
    d: scale,
    e: (page.x - box.x * scale) * (try share_before(x_part)),
    f: (page.y - box.y * scale) * (try share_before(try y_part)),
  }
}

// How much of the spare room goes before the box.
table share_before(alignment: Str) -> F64? {
  "Min" => 0.0
  "Mid" => 0.5
  "Max" => 1.0
  else  => none
}
