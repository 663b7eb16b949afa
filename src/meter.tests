fn at(layer: Size, pass: Size, segment: Size, along_mm: Along) -> Position {
  Position { layer, pass, segment, along_mm }
}

// Two passes of two 10 mm segments, and then a layer with one pass of one.
fn sample() -> Meter {
  first = Step {
    layer: 0,
    segment: 0,
    passes: 2,
    length: 10_000,
    first_travel: 70,
    later_travel: 30,
    cutting: 800,
    wear: 200,
  }

  second = Step { ..first, segment: 1, first_travel: 5, later_travel: 5 }
  last = Step { ..first, layer: 1, passes: 1, wear: 0 }
  Meter { layer_count: 2, steps: [first, second, last] }
}

test "a quote counts every pass" {
  expect sample().quote()
    == Quote { cutting_ms: 4000, travel_ms: 180, wear_ms: 800, total_ms: 4980 }
  expect sample().cost_to(sample().end()) == 4980
}

test "part of a path costs only what was cut, and the travel to that" {
  expect sample().cost_to(beginning) == 0
  expect sample().cost_to(at(0, 0, 0, 2.5)) == 70 + 250
  expect sample().cost_to(at(0, 0, 0, 10)) == 1070
  expect sample().cost_to(at(0, 0, 1, 0)) == 1070
  expect sample().cost_to(at(0, 1, 0, 0)) == 2075
  expect sample().cost_to(at(0, 1, 0, 0.001)) == 2075 + 30
  expect sample().cost_to(at(0, 1, 1, 5)) == 2075 + 1030 + 505
  expect sample().cost_to(at(1, 0, 0, 10.01)) == 4980
}

test "a position has to be on the path" {
  expect sample().is_on_path(each(beginning, at(0, 1, 1, 10.01), at(1, 0, 0, 3)))
  expect not sample().is_on_path(each(at(0, 2, 0, 0), at(0, 0, 2, 0), at(0, 0, 0, 10.011)))
  expect not sample().is_on_path(each(at(1, 1, 0, 0), at(1, 0, 1, 0), sample().end()))
}
