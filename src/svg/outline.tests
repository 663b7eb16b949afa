import ./samples { element_in, shown_piece }

// On a viewport of 700 by 100, whose diagonal over √2 is 500.
fn outline_of(tag: Str) -> Text {
  element = element_in("<{tag}/>")
  shape = Shape.from_name(element.name) else panic("that's a shape")
  var shown = List<Text>()
  trace(shape, element, Vector { x: 700.0, y: 100.0 }, piece => shown.push(shown_piece(piece)))
  shown.join(" ")
}

test outline_of {
  "line x1='1' y2='1in'"                    => "1,0>0,96"
  "line x2='10%' y2='10%'"                  => "0,0>70,10"
  "polyline points='0 0 1 0 1 1'"           => "0,0>1,0 1,0>1,1"
  "polygon points='0 0 1 0 1 1'"            => "0,0>1,0 1,0>1,1 1,1>0,0"
  "path d='M1 1h1'"                         => "1,1>2,1"
  "rect x='1' y='2' width='3' height='4'"   => "1,2>4,2 4,2>4,6 4,6>1,6 1,6>1,2"
  "rect width='3' height='4' rx='1' ry='0'" => "0,0>3,0 3,0>3,4 3,4>0,4 0,4>0,0"
  "circle cx='5' cy='6' r='2'"              => "7,6~3,6>7,6"
  "circle r='1%'"                           => "5,0~-5,0>5,0"
  "ellipse rx='2' ry='1'"                   => "2,0~-2,0>2,0"
  "ellipse rx='auto' ry='1'"                => "1,0~-1,0>1,0"
}

test "a rounded rect starts after its top left corner" {
  expect outline_of("rect width='30' height='40' {each("rx", "ry")}='10'")
    == "10,0>20,0 20,0~27.071,2.929>30,10 30,10>30,30 30,30~27.071,37.071>20,40 "
      + "20,40>10,40 10,40~2.929,37.071>0,30 0,30>0,10 0,10~2.929,2.929>10,0"
}

test "each of a corner's radii is at most half of its side" {
  expect outline_of("rect width='20' height='40' rx='15'")
    .starts_with("10,0>10,0 10,0~17.071,4.393>20,15 20,15>20,25 ")
}

test "a shape with no size has no outline" {
  tag = each(
    "rect width='1'",
    "rect width='0' height='1'",
    "circle",
    "ellipse rx='1' ry='0'",
    "path",
  )
  expect outline_of(tag) == ""
}

test "a shape with a broken number is refused, by name" {
  tag = each("line x1='a'", "line x1=''", "circle r='-1'", "rect rx='-1'", "polygon points='1'")
  expect outline_of("{tag} id='lid'") fails Refusal { reason: :bad_svg, .. }
  expect outline_of("path id='lid' d='M0'") fails Refusal {
    message: `The outline of path "lid" is broken.`,
    ..,
  }

  expect outline_of("circle r='2em'") fails Refusal { reason: :unsupported, .. }
}
