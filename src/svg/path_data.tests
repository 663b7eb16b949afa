import ./samples { shown_piece }

fn pieces_of(text: Str) -> Text {
  var shown = List<Text>()
  trace_path(text, piece => shown.push(shown_piece(piece)))
  shown.join(" ")
}

test "lines are absolute or relative, and a move's further points are lines" {
  expect pieces_of(
    each("M1 2L3 2H5V7Z", " m1,2 l2,0 h2 v5 z ", "M1 2 3 2,5 2 5 7z", "m1 2 2 0h2v5Z")
  ) == "1,2>3,2 3,2>5,2 5,2>5,7 5,7>1,2"
  expect pieces_of(each("", " ", "none", "M1 2")) == ""
}

test "after a close, the path goes on from where its subpath began" {
  expect pieces_of("M1 1h2zv3m1 0h1z m0 1h1") == "1,1>3,1 3,1>1,1 1,1>1,4 2,4>3,4 3,4>2,4 2,5>3,5"
}

test "a smooth curve mirrors the control point before it" {
  expect pieces_of(each("M1 0C1 8 9 8 9 0S17-8 17 0", "m1 0c0 8 8 8 8 0s8-8 8 0"))
    == "1,0~5,6>9,0 9,0~13,-6>17,0"
  expect pieces_of(each("M1 0Q5 8 9 0T17 0 25 0", "m1 0q4 8 8 0t8 0 8 0"))
    == "1,0~5,4>9,0 9,0~13,-4>17,0 17,0~21,4>25,0"
}

test "a smooth curve mirrors nothing after a piece of another kind" {
  expect pieces_of(each("M0 0Q4 8 8 0S16 8 16 0", "M0 0C0 8 8 8 8 0M8 0S16 8 16 0"))
    .ends_with(" 8,0~12,3>16,0")
  expect pieces_of("M0 0C0 8 8 8 8 0T16 0").ends_with(" 8,0~10,0>16,0")
}

// The first four rows have every pair of flags. Then come radii that are negative, too small, zero,
// tilted and huge, and an arc that goes nowhere.
test pieces_of {
  "M0 0A5 5 0 0 0 8 0"         => "0,0~4,2>8,0"
  "M0 0A5 5 0 0 1 8 0"         => "0,0~4,-2>8,0"
  "M0 0A5 5 0 1 0 8 0"         => "0,0~4,8>8,0"
  "M1 1a5,5,0,118,0"           => "1,1~5,-7>9,1"
  "M0 0A-5-5 30 0 1 8 0"       => "0,0~4,-2>8,0"
  "M0 0A2 1 0 0 1 8 0"         => "0,0~4,-2>8,0"
  "M0 0A0 5 0 0 1 8 0"         => "0,0>8,0"
  "M0 0A2 1 45 0 1 8 8"        => "0,0~6,2>8,8"
  "M0 0A1e200 1e200 9 0 1 8 0" => "0,0~4,0>8,0"
  "M.1 0m.2 0A5 5 0 1 1 .3 0"  => "0.3,0>0.3,0"
}

test "broken path data is refused" {
  text = each("M0 0L10", "L1 1", "0 0", "M", "M0 0X1 1", "M0 0z1 1", "M0 0,L1 1", "M,0 0", "M0 0,")
  expect pieces_of(text) fails BrokenPath {}
  expect pieces_of(each("M0 0A1 1 0 2 0 1 1", "M0 0h1e999", "M0 0hh1")) fails BrokenPath {}
}

fn pieces_between(points: Str, is_closed: Bool) -> Text {
  var shown = List<Text>()
  trace_points(points, is_closed, piece => shown.push(shown_piece(piece)))
  shown.join(" ")
}

test "points are joined in order, and come in pairs" {
  expect pieces_between(" 1,2 3,4 5-6 ", false) == "1,2>3,4 3,4>5,-6"
  expect pieces_between("1 2 3 4 5 6", true) == "1,2>3,4 3,4>5,6 5,6>1,2"
  expect pieces_between("", true) == ""
  expect pieces_between(each("1 2 3", "1 2,", "1 2L3 4"), false) fails BrokenPath {}
}
