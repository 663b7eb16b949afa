import ../shapes { arc, line }
import ./path_data { trace_path }
import ./piece { ellipse }
import ./samples { distance_to_cut, element_in }

const sheet = Vector { x: 200.0, y: 100.0 }

fn drawn(path: Str, page: Vector = sheet, room: Int = 50_000) -> List<Segment> {
  shape = element_in("<path/>")
  var pen = Pen(shape, page, room)
  trace_path(path, piece => pen.draw(piece))
  pen.segments
}

test "a straight piece is one line, even if it's written as a curve" {
  path = each("M1 2L91 2", "M1 2C1 2 91 2 91 2", "M1 2Q5 2 91 2", "M1 2A0 0 0 0 0 91 2")
  expect drawn(path) == [line(1.0, 2.0, 91.0, 2.0)]
}

test "a straight curve that overshoots its end is cut all the way" {
  expect distance_to_cut(Vector { x: 50.0, y: 2.0 }, drawn("M10 2Q90 2 10.001 2")) <= 0.05
}

test "a circular arc is one arc" {
  expect drawn("M10 50a20 20 0 0 1 20-20") == [arc(30.0, 50.0, 20.0, 180.0, 90.0)]
  expect drawn("M30 70a20 20 0 1 0-20-20") == [arc(30.0, 50.0, 20.0, 90.0, -270.0)]
}

test "an arc whose radius or center is past 10 m is cut as lines" {
  (radius, rise) = each(("20000", 0.25), ("1e15", 0.0))
  lines = drawn("M0 50a{radius} {radius} 0 0 1 200 0")
  expect lines.all(segment => segment is :line(_))
  expect distance_to_cut(Vector { x: 100.0, y: 50.0 - rise }, lines) <= 0.05
  expect drawn("M0 50a9990 9990 0 0 1 200 0").all(segment => segment is :line(_))
  expect drawn("M0 50a9990 9990 0 0 0 200 0") is [:arc(_)]
}

test "pieces that are too short are dropped, even off the page" {
  path = each("M1 1h0h.0004", "M-5-5z", "M1 1a1 1 0 0 0 .0004 0", "M1 1c0 0 0 0 0 0")
  expect drawn("{path}M1 1h.0006") == [line(1.0, 1.0, 1.0006, 1.0)]
}

test "a line that's made of such pieces is still cut, and so is a tiny loop" {
  lines = drawn("M1 1" + "h.0004".repeat(2500))
  expect lines.sum(segment => segment.length()).is_near(1.0, 0.005)
  expect not drawn("M1 1c.03 0 0 .03 0 0").is_empty()
}

test "a cut may be 0.1 mm outside the page, and no more" {
  (inside, outside) = each(
    ("M0 0H200.1", "M0 0H200.101"),
    ("M-.1-.1V100.1", "M0-.101V100"),
    ("M10 9.9a10 10 0 0 1 20 0", "M10 9.8a10 10 0 0 1 20 0"),
    ("M10 90Q20 110 30 90", "M10 90Q20 111 30 90"),
  )

  expect not drawn(inside).is_empty()
  expect drawn(outside) fails Refusal { reason: :off_page, .. }
}

test "numbers too large to work with are off the page" {
  path = each(
    "M0 0h1e308h1e308",
    "M0 0c1e308 1e308-1e308-1e308 1 1",
    "M0 0c0 0 1e10 0 1 1",
    "M0 0a1e300 1e300 0 1 1 1 1",
    "M0 0a1e-320 1 0 1 1 1 1",
  )

  expect drawn(path) fails Refusal { reason: :off_page, .. }
}

test "on a larger page, a cut still has to be within 10 m" {
  page = Vector { x: 20_000.0, y: 10.0 }
  expect drawn("M0 0H10000", page).size == 1
  expect drawn("M0 0H10001", page) fails Refusal { reason: :bad_request, .. }
}

test "a pen stops when there's no room for another segment" {
  expect drawn("M0 0h1h0h1", room: 2).size == 2
  expect drawn("M0 0h1h1h1", room: 2) fails Refusal { reason: :too_many_segments, .. }
}

test "an ellipse's lines reach its ends" {
  shape = element_in("<ellipse/>")
  var pen = Pen(shape, sheet, 1000)
  pen.draw(ellipse(Vector { x: 100.0, y: 50.0 }, Vector { x: 40.0, y: 20.0 }))
  expect distance_to_cut(Vector { x: 100.0, y: each(30.0, 70.0) }, pen.segments) < 1e-6
}
