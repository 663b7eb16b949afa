// Turns a drawing into a meter, by timing its path and adding the tube's wear.
import json { Json }
import ./drawing { Layer, Power, Speed, Vector }
import ./meter { Meter, Microns, Step, StepCost }
import ./motion { Acceleration, Deviation, Motion }

pub type WearThreshold = Int where 0 <= it <= 99
pub type WearPercent = Int where 0 <= it <= 1000

// How the machine moves and wears. The defaults suit a typical CO₂ cutter.
pub data Settings {
  travel_speed: Speed = 300.0,
  acceleration: Acceleration = 2000.0,
  corner_deviation: Deviation = 0.05,

  // Wear is a percentage of the cutting time. It's 0 up to this power, and then rises evenly.
  wear_above_power: WearThreshold = 60,
  wear_percent_at_full_power: WearPercent = 100,
}

pub Settings is Json

// A segment that's too short to have a direction.
pub data NoLength { layer: Int, segment: Int }

const shortest_segment = 0.0005  // in mm. This rounds to one micron.
const home = Vector { x: 0.0, y: 0.0 }

pub fn meter_for(settings: Settings, layers: [Layer]) -> Meter {
  var steps = List<Step>(), head = home
  for index, layer in layers {
    last = layer.segments.last() else continue
    steps.append(steps_of_layer(settings, index, layer, head))
    head = last.end().place
  }

  Meter { layer_count: layers.size, steps }
}

// `head` is where the previous layer ended.
fn steps_of_layer(settings: Settings, index: Size, layer: Layer, head: Vector) -> List<Step> {
  segments = layer.segments
  if segments.find_where(segment => segment.length() < shortest_segment) is some(segment) {
    fail NoLength { layer: index, segment }
  }

  motion = settings.motion()
  var steps = List<Step>(), travel = Rounder {}, cutting = Rounder {}, wear = Rounder {}
  for i, seconds in motion.cut_seconds(segments, layer.speed) {
    start = segments[i].start().place

    // On a later pass, the first segment follows the last.
    previous = segments[if i == 0 { segments.size - 1 } else { i - 1 }]
    later_travel = travel.next(motion.travel_seconds(previous.end().place, start))
    first_travel = if i == 0 {
      thousandths(motion.travel_seconds(head, start))
    } else {
      later_travel
    }

    steps.push(Step {
      layer: index,
      segment: i,
      passes: layer.passes,
      length: thousandths(segments[i].length()),
      first_travel,
      later_travel,
      cutting: cutting.next(seconds),
      wear: wear.next(seconds * settings.wear_ratio(layer.power)),
    })
  }

  steps
}

fn Settings.motion(self) -> Motion {
  Motion {
    travel_speed: @travel_speed,
    acceleration: @acceleration,
    corner_deviation: @corner_deviation,
  }
}

fn Settings.wear_ratio(self, power: Power) -> F64 {
  if power <= @wear_above_power { return 0.0 }
  excess = F64(power - @wear_above_power) / F64(100 - @wear_above_power)
  excess * F64(@wear_percent_at_full_power) / 100.0
}

// Rounds a series of times to milliseconds, and carries each error into the next. Otherwise a curve
// made of thousands of tiny lines could round to nothing.
type Rounder { seconds: F64 = 0.0 }

fn Rounder.next(edit self, seconds: F64) -> Int {
  before = thousandths(@seconds)
  @seconds += seconds
  thousandths(@seconds) - before
}

fn thousandths(amount: F64) -> Int {
  (amount * 1000.0).round().to_int() else panic("a drawing's ranges keep its times finite")
}
