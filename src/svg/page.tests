import ./samples { element_in, shown }

fn page_with(attributes: Str) -> Page { Page.of(element_in("<svg {attributes}/>")) }

test "with no viewBox, a unit is a 96th of an inch, from the top left" {
  page = page_with("width='4in' height='192'")
  expect shown(page.size) == "101.6,50.8" and shown(page.viewport) == "384,192"
  expect shown(page.to_machine.transform.point(Vector { x: 96.0, y: 0.0 })) == "25.4,50.8"
}

// Where the top left and bottom right of a viewBox fall on a page of 100 by 100 mm.
fn corners(rule: Str) -> Text {
  page = page_with("width='100mm' height='10cm' viewBox='10,5 50 25' {rule}")
  [Vector { x: 10.0, y: 5.0 }, Vector { x: 60.0, y: 30.0 }]
    .map(corner => shown(page.to_machine.transform.point(corner)))
    .join(" ")
}

test corners {
  ""                                     => "0,75 100,25"
  "preserveAspectRatio='none'"           => "0,100 100,0"
  "preserveAspectRatio='xMaxYMin'"       => "0,100 100,50"
  "preserveAspectRatio='xMinYMax meet'"  => "0,50 100,0"
  "preserveAspectRatio='xMidYMid slice'" => "-50,100 150,0"
  "preserveAspectRatio='xMaxYMin slice'" => "-100,100 100,0"
}

test "a page needs a positive width and height in absolute units" {
  (good, bad) = each(("width", "height"), ("height", "width"))
  value = each("100%", "10em", "0", "-1mm", "auto", "", "1e308in")
  expect page_with("{good}='1' {bad}='{value}'") fails Refusal { reason: :no_size, .. }
  expect page_with("{good}='1' viewBox='0 0 1 1'") fails Refusal { reason: :no_size, .. }
}

test "a broken viewBox is refused" {
  view_box = each(
    "viewBox='0 0 1'",
    "viewBox='0 0 1 1 1'",
    "viewBox='0 0 0 1'",
    "viewBox='0 0 1 -1'",
    "viewBox='0 0 1 1' preserveAspectRatio='xMidYTop'",
    "viewBox='0 0 1 1' preserveAspectRatio='xMidYMid meet it'",
  )

  expect page_with("width='1' height='1' {view_box}") fails Refusal { reason: :bad_svg, .. }
}
