// Turns a drawing into a meter, by timing its path and adding the tube's wear.
import json { Json }
import ./drawing { Layer, Power, Segment, Speed, Vector }
import ./meter { Meter, Microns, Position, Step, StepCost }
import ./motion { Acceleration, Deviation, Motion }

pub type WearThreshold = Int where 0 <= it <= 99
pub type WearPercent = Int where 0 <= it <= 1000

// How the machine moves and wears. The defaults suit a typical CO₂ cutter.
pub data Settings {
  travel_speed: Speed = 300.0,
  acceleration: Acceleration = 2000.0,
  corner_deviation: Deviation = 0.05,

  // Wear is a percentage of the cutting time. It's 0 up to this power, and then rises evenly.
  wear_above_power: WearThreshold = 60,
  wear_percent_at_full_power: WearPercent = 100,
}

pub Settings is Json

// A segment that's too short to have a direction.
pub data NoLength { layer: Int, segment: Int }

pub const shortest_segment = 0.0005  // in mm. This rounds to one micron.
const home = Vector { x: 0.0, y: 0.0 }

pub fn meter_for(settings: Settings, layers: [Layer]) -> Meter {
  claim if succeeds { follows(result, layers) }
  claim fails == (any layer in layers { has_dot(layer) })

  var steps = List<Step>(), head = home
  for index, layer in layers {
    // The steps so far are those of the layers so far.
    invariant are_steps_of(steps, layers[..index])

    last = layer.segments.last() else continue
    steps.append(steps_of_layer(settings, index, layer, head))
    head = last.end().place
  }

  Meter { layer_count: layers.size, steps }
}

// `head` is where the previous layer ended.
fn steps_of_layer(settings: Settings, index: Size, layer: Layer, head: Vector) -> List<Step> {
  claim if succeeds { are_steps_of_layer(result, index, layer) }
  claim fails == has_dot(layer)

  segments = layer.segments
  if segments.find_where(segment => segment.length() < shortest_segment) is some(segment) {
    fail NoLength { layer: index, segment }
  }

  motion = settings.motion()
  var steps = List<Step>(), travel = Rounder {}, cutting = Rounder {}, wear = Rounder {}
  for i, seconds in motion.cut_seconds(segments, layer.speed) {
    invariant steps.size == i

    start = segments[i].start().place

    // On a later pass, the first segment follows the last.
    previous = segments[if i == 0 { segments.size - 1 } else { i - 1 }]
    later_travel = travel.next(motion.travel_seconds(previous.end().place, start))
    first_travel = if i == 0 {
      thousandths(motion.travel_seconds(head, start))
    } else {
      later_travel
    }

    steps.push(Step {
      layer: index,
      segment: i,
      passes: layer.passes,
      length: thousandths(segments[i].length()),
      first_travel,
      later_travel,
      cutting: cutting.next(seconds),
      wear: wear.next(seconds * settings.wear_ratio(layer.power)),
    })
  }

  steps
}

fn Settings.motion(self) -> Motion {
  Motion {
    travel_speed: @travel_speed,
    acceleration: @acceleration,
    corner_deviation: @corner_deviation,
  }
}

fn Settings.wear_ratio(self, power: Power) -> F64 {
  if power <= @wear_above_power { return 0.0 }
  excess = F64(power - @wear_above_power) / F64(100 - @wear_above_power)
  excess * F64(@wear_percent_at_full_power) / 100.0
}

// Rounds a series of times to milliseconds, and carries each error into the next. Otherwise a curve
// made of thousands of tiny lines could round to nothing.
type Rounder { seconds: F64 = 0.0 }

fn Rounder.next(edit self, seconds: F64) -> Int {
  before = thousandths(@seconds)
  @seconds += seconds
  thousandths(@seconds) - before
}

fn thousandths(amount: F64) -> Int {
  (amount * 1000.0).round().to_int() else panic("a drawing's ranges keep its times finite")
}

// What it means for a meter to be a drawing's. It says nothing about the steps' costs.

// The steps are the drawing's segments, each once, in the order that they're cut.
pub spec fn follows(meter: Meter, layers: [Layer]) -> Bool {
  meter.layer_count == layers.size and are_steps_of(meter.steps, layers)
}

spec fn are_steps_of(steps: [Step], layers: [Layer]) -> Bool {
  layer = layers.last() else return steps.size == 0
  start = steps.size - layer.segments.size
  start >= 0
    and are_steps_of(steps[..start], layers[..layers.size - 1])
    and are_steps_of_layer(steps[start..], layers.size - 1, layer)
}

spec fn are_steps_of_layer(steps: [Step], index: Int, layer: Layer) -> Bool {
  steps.size == layer.segments.size
    and every i in 0..steps.size { is_step_of(steps[i], index, layer, i) }
}

spec fn is_step_of(step: Step, index: Int, layer: Layer, segment: Int) -> Bool {
  step.layer == index
    and step.segment == segment
    and step.passes == layer.passes
    and 0 <= segment < layer.segments.size
    and microns_in(layer.segments[segment]) == step.length
}

spec fn microns_in(segment: Segment) -> Int? { (segment.length() * 1000.0).round().to_int() }

spec fn has_dot(layer: Layer) -> Bool {
  any segment in layer.segments { segment.length() < 0.0005 }
}

// A report may name any pass and segment of the drawing, and be up to 0.01 mm past the segment's
// end.
spec fn is_in_drawing(layers: [Layer], at: Position) -> Bool {
  layers.get(at.layer) is some(layer)
    and at.pass < layer.passes
    and layer.segments.get(at.segment) is some(segment)
    and microns_in(segment) is some(length)
    and at.along_mm.units <= length + 10
}

pub proof fn path_is_the_drawing(meter: Meter, layers: [Layer], at: Position) {
  require follows(meter, layers)

  claim meter.is_on_path(at) == is_in_drawing(layers, at)

  some_step_has(meter.steps, layers, at)
}

spec fn is_in_step(step: Step, at: Position) -> Bool {
  step.layer == at.layer
    and step.segment == at.segment
    and at.pass < step.passes
    and at.along_mm.units <= step.length + 10
}

proof fn some_step_has(steps: [Step], layers: [Layer], at: Position) {
  require are_steps_of(steps, layers)

  claim (any step in steps { is_in_step(step, at) }) == is_in_drawing(layers, at)

  if layers.last() is some(layer) {
    spec start = steps.size - layer.segments.size
    some_step_has(steps[..start], layers[..layers.size - 1], at)
  }
}
