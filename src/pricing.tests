import ./drawing { Passes, Segment }
import ./meter { Quote }
import ./shapes { arc, line }

const settings = Settings { travel_speed: 200.0, acceleration: 1000.0 }

fn layer(power: Power, passes: Passes, segments: [Segment]) -> Layer {
  Layer { speed: 50.0, power, passes, segments: copy segments }
}

fn quote(layers: [Layer]) -> Quote { meter_for(settings, layers).quote() }

// At these settings, a 100 mm cut takes 2,050 ms, and a 100 mm move takes 700 ms.
test "travel is counted from home, across gaps and between layers" {
  first = layer(50, 1, [line(100.0, 0.0, 200.0, 0.0), line(200.0, 100.0, 100.0, 100.0)])
  second = layer(50, 1, [line(0.0, 100.0, 0.0, 0.0)])
  expect quote([first, second])
    == Quote { cutting_ms: 6150, travel_ms: 2100, wear_ms: 0, total_ms: 8250 }
}

test "each further pass travels back to the start, unless the path is closed" {
  expect quote([layer(50, 3, [line(0.0, 0.0, 100.0, 0.0)])])
    == Quote { cutting_ms: 6150, travel_ms: 1400, wear_ms: 0, total_ms: 7550 }

  expect quote([layer(50, 3, [arc(90.0, 0.0, 10.0, 0.0, 360.0)])]).travel_ms == 700
}

test "wear starts above the threshold, and isn't charged on travel" {
  (power, wear_ms) = each((1, 0), (60, 0), (61, 51), (80, 1025), (100, 2050))
  expect quote([layer(power, 1, [line(100.0, 0.0, 200.0, 0.0)])]).wear_ms == wear_ms
}

test "tiny segments cost as much as the line that they make up" {
  pieces = List.filled_by(10_000, i => line(F64(i) / 100.0, 0.0, F64(i + 1) / 100.0, 0.0))
  expect quote([layer(100, 1, pieces)]) == quote([layer(100, 1, [line(0.0, 0.0, 100.0, 0.0)])])
}

// Each dash is 0.001 mm long, and the head cuts across the 0.009 mm to the next.
test "dashes that are close enough to be joined cost as much as the line that they make up" {
  dashes = List.filled_by(10_000, i => line(F64(i) / 100.0, 0.0, F64(i) / 100.0 + 0.001, 0.0))
  expect quote([layer(100, 1, dashes)]) == quote([layer(100, 1, [line(0.0, 0.0, 99.991, 0.0)])])
}

test "a segment with no length is refused" {
  dot = each(line(5.0, 5.0, 5.0, 5.0), arc(5.0, 5.0, 1.0, 0.0, 0.0))
  expect quote([layer(50, 1, [line(0.0, 0.0, 1.0, 0.0), dot])]) fails NoLength {
    layer: 0,
    segment: 1,
  }
}

test "the longest and slowest segments fit a step" {
  slowest = Settings { travel_speed: 0.1, acceleration: 1.0, wear_percent_at_full_power: 1000 }
  far = each(-10_000.0, 10_000.0)
  circles = [arc(far, far, 10_000.0, 45.0, 360.0), arc(-far, -far, 10_000.0, 225.0, 360.0)]
  meter =
    meter_for(slowest, [Layer { speed: 0.1, power: 100, passes: 100, segments: copy circles }])
  expect meter.quote().cutting_ms / 1_000_000 == 125_663
}

test "any drawing is priced or refused" (any_settings: Settings, layers: List<Layer>) {
  meter = meter_for(any_settings, layers) catch NoLength(_) { return }
  expect meter.steps.size == layers.sum(each_layer => each_layer.segments.size)
}

// Shapes on a small grid, so that ends often meet.
type Grid = Int where 0 <= it <= 3
type Turn = Int where -4 <= it <= 4 and it != 0  // in quarters
type Shape = line(Grid, Grid, Grid, Grid) | arc(Grid, Grid, Turn, Turn)
type Shapes = List<Shape> where 1 <= it.size <= 6
type FewPasses = Int where 1 <= it <= 4
type Sketch { speed: Speed, power: Power, passes: FewPasses, shapes: Shapes }

fn Sketch.layer(self) -> Layer {
  segments = @shapes.map(shape => match shape {
    :line(x1, y1, x2, y2) => line(F64(x1 * 10), F64(y1 * 10), F64(x2 * 10), F64(y2 * 10))
    :arc(x, y, start, sweep) =>
      arc(F64(x * 10), F64(y * 10), 10.0, F64(start * 90), F64(sweep * 90))
  })

  Layer {
    speed: @speed,
    power: @power,
    passes: @passes,
    segments: segments.filter(segment => segment.length() > 0.0),
  }
}

// This follows the head through every pass, with no steps and no rounding. It shares only the
// times of single moves with the code, and motion.tests has those.
test "the cost at each segment's end is the time that it takes to get there, with its wear" (
  given: Settings,
  sketches: List<Sketch>,
) {
  layers = sketches.map(sketch => sketch.layer())
  meter = meter_for(given, layers)
  motion = Motion {
    travel_speed: given.travel_speed,
    acceleration: given.acceleration,
    corner_deviation: given.corner_deviation,
  }

  var head = Vector { x: 0.0, y: 0.0 }, seconds = 0.0, rounding_ms = 0.0
  for index, each_layer in layers {
    above = F64(max(each_layer.power - given.wear_above_power, 0))
    wear = F64(given.wear_percent_at_full_power) / 100.0 * above / F64(100 - given.wear_above_power)
    for pass in 0..each_layer.passes {
      // A pass rounds its cutting, wear and travel, and the first one also swaps a rounded move.
      rounding_ms += if pass == 0 { 2.5 } else { 1.5 }
      for i, cutting in motion.cut_seconds(each_layer.segments, each_layer.speed) {
        segment = each_layer.segments[i]
        seconds += motion.travel_seconds(head, segment.start().place) + cutting * (1.0 + wear)
        head = segment.end().place
        done = Position { layer: index, pass, segment: i + 1, along_mm: 0 }
        expect (F64(meter.cost_to(done)) - seconds * 1000.0).abs() <= rounding_ms
      }
    }
  }

  expect (F64(meter.quote().total_ms) - seconds * 1000.0).abs() <= rounding_ms
}
