import math { pi }
import ./shapes { arc, is_near, line }

fn Vector.is_at(self, x: F64, y: F64) -> Bool { is_near(@x, x) and is_near(@y, y) }

test "a line has a length and one heading" {
  diagonal = line(1.0, 1.0, 4.0, 5.0)
  expect is_near(diagonal.length(), 5.0)
  expect diagonal.start().place.is_at(1.0, 1.0) and diagonal.end().place.is_at(4.0, 5.0)
  expect diagonal.start().heading.is_at(0.6, 0.8) and diagonal.end().heading.is_at(0.6, 0.8)
}

test "an arc turns counterclockwise, unless its sweep is negative" {
  left = arc(10.0, 20.0, 2.0, 0.0, 90.0)
  expect is_near(left.length(), pi)
  expect left.start().place.is_at(12.0, 20.0) and left.start().heading.is_at(0.0, 1.0)
  expect left.end().place.is_at(10.0, 22.0) and left.end().heading.is_at(-1.0, 0.0)

  right = arc(10.0, 20.0, 2.0, 0.0, -90.0)
  expect is_near(right.length(), pi)
  expect right.start().heading.is_at(0.0, -1.0)
  expect right.end().place.is_at(10.0, 18.0) and right.end().heading.is_at(-1.0, 0.0)
}

test "an arc's bounds include its bulge, and not the rest of its circle" {
  bounds = each(arc(10.0, 20.0, 2.0, -90.0, 180.0), arc(10.0, 20.0, 2.0, 90.0, -180.0)).bounds()
  expect bounds.low.is_at(10.0, 18.0) and bounds.high.is_at(12.0, 22.0)
}

test "a layer is read from JSON, within its ranges" {
  text = """
    \{"speed":20,"power":60,"passes":2,"segments":[
      \{"type":"line","from":[0,0],"to":[10,0.5]},
      \{"type":"arc","center":[5,5],"radius":2,"start_angle":0,"sweep":360}]}
    """

  layer = json.decode<Layer>(text)
  expect layer.segments == [line(0.0, 0.0, 10.0, 0.5), arc(5.0, 5.0, 2.0, 0.0, 360.0)]

  (good, bad) = each(
    (`"speed":20`, `"speed":0`),
    (`"power":60`, `"power":101`),
    (`"passes":2`, `"passes":0`),
    (`"radius":2`, `"radius":0`),
    ("360", "361"),
    ("0.5", "1e300"),
  )

  expect json.try_decode<Layer>(text.replace(good, bad)) is none
}
