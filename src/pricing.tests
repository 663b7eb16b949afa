import ./drawing { Passes, Segment }
import ./meter { Quote }
import ./shapes { arc, line }

const settings = Settings { travel_speed: 200.0, acceleration: 1000.0 }

fn layer(power: Power, passes: Passes, segments: [Segment]) -> Layer {
  Layer { speed: 50.0, power, passes, segments: copy segments }
}

fn quote(layers: [Layer]) -> Quote { meter_for(settings, layers).quote() }

// At these settings, a 100 mm cut takes 2,050 ms, and a 100 mm move takes 700 ms.
test "travel is counted from home, across gaps and between layers" {
  first = layer(50, 1, [line(100.0, 0.0, 200.0, 0.0), line(200.0, 100.0, 100.0, 100.0)])
  second = layer(50, 1, [line(0.0, 100.0, 0.0, 0.0)])
  expect quote([first, second])
    == Quote { cutting_ms: 6150, travel_ms: 2100, wear_ms: 0, total_ms: 8250 }
}

test "each further pass travels back to the start, unless the path is closed" {
  expect quote([layer(50, 3, [line(0.0, 0.0, 100.0, 0.0)])])
    == Quote { cutting_ms: 6150, travel_ms: 1400, wear_ms: 0, total_ms: 7550 }

  expect quote([layer(50, 3, [arc(90.0, 0.0, 10.0, 0.0, 360.0)])]).travel_ms == 700
}

test "wear starts above the threshold, and isn't charged on travel" {
  (power, wear_ms) = each((1, 0), (60, 0), (61, 51), (80, 1025), (100, 2050))
  expect quote([layer(power, 1, [line(100.0, 0.0, 200.0, 0.0)])]).wear_ms == wear_ms
}

test "tiny segments cost as much as the line that they make up" {
  pieces = List.filled_by(10_000, i => line(F64(i) / 100.0, 0.0, F64(i + 1) / 100.0, 0.0))
  expect quote([layer(100, 1, pieces)]) == quote([layer(100, 1, [line(0.0, 0.0, 100.0, 0.0)])])
}

test "a segment with no length is refused" {
  dot = each(line(5.0, 5.0, 5.0, 5.0), arc(5.0, 5.0, 1.0, 0.0, 0.0))
  expect quote([layer(50, 1, [line(0.0, 0.0, 1.0, 0.0), dot])]) fails NoLength {
    layer: 0,
    segment: 1,
  }
}

test "the longest and slowest segments fit a step" {
  slowest = Settings { travel_speed: 0.1, acceleration: 1.0, wear_percent_at_full_power: 1000 }
  far = each(-10_000.0, 10_000.0)
  circles = [arc(far, far, 10_000.0, 45.0, 360.0), arc(-far, -far, 10_000.0, 225.0, 360.0)]
  meter =
    meter_for(slowest, [Layer { speed: 0.1, power: 100, passes: 100, segments: copy circles }])
  expect meter.quote().cutting_ms / 1_000_000 == 125_663
}

test "any drawing is priced or refused" (any_settings: Settings, layers: List<Layer>) {
  meter = meter_for(any_settings, layers) catch NoLength(_) { return }
  expect meter.steps.size == layers.sum(each_layer => each_layer.segments.size)
}
