// Says what a job costs as far as any point on its path, in whole milliseconds of laser time.
import json { Json }
import ./drawing { Passes }

pub type Millimeters = Decimal(3)
pub type Along = Millimeters where it >= 0

// The point that's `along_mm` into one segment, on one pass of one layer. All three count from 0,
// and the fields are in the order that makes `a < b` mean that the machine comes to a first.
pub data Position { layer: Size, pass: Size, segment: Size, along_mm: Along }
pub Position is Ordered, Json

pub const beginning = Position { layer: 0, pass: 0, segment: 0, along_mm: 0 }

// These ranges have room for the longest and slowest segment that a drawing can hold.
pub type Microns = Int where 1 <= it <= 100_000_000
pub type StepCost = Int where 0 <= it <= 10_000_000_000

// One segment's costs. They're for a single pass, so that a job of many passes takes no more room.
pub data Step {
  layer: Size,
  segment: Size,
  passes: Passes,
  length: Microns,
  first_travel: StepCost,  // the move to the segment's start on the first pass
  later_travel: StepCost,  // the same on each later pass
  cutting: StepCost,
  wear: StepCost,
}

pub data Meter { layer_count: Size, steps: List<Step> }
  where every step in steps { step.layer < layer_count }

// The position of a job that's finished.
pub fn Meter.end(self) -> Position { Position { ..beginning, layer: @layer_count } }

// A machine may round a segment's length differently, so it can report this many microns too far.
const overshoot = 10

pub fn Meter.is_on_path(self, at: Position) -> Bool {
  @steps.any(step => {
    step.layer == at.layer
      and step.segment == at.segment
      and at.pass < step.passes
      and at.along_mm.units <= step.length + overshoot
  })
}

// What a whole job costs.
pub data Quote { cutting_ms: Int, travel_ms: Int, wear_ms: Int, total_ms: Int }
pub Quote is Json

pub fn Meter.quote(self) -> Quote {
  claim result.total_ms == @cost_of_path(@end())
  claim result.total_ms == result.cutting_ms + result.travel_ms + result.wear_ms

  prove every step in @steps {
    step.cost_of_passes(step.passes, @end())
      == step.passes * step.cutting + step.travel_for(step.passes) + step.passes * step.wear
  } by {
    passes_add_up(step, step.passes, @end())
  }

  cutting_ms = @steps.sum(step => step.passes * step.cutting)
  travel_ms = @steps.sum(step => step.travel_for(step.passes))
  wear_ms = @steps.sum(step => step.passes * step.wear)
  Quote { cutting_ms, travel_ms, wear_ms, total_ms: cutting_ms + travel_ms + wear_ms }
}

// Returns the cost of the path from its beginning as far as `reached`.
pub fn Meter.cost_to(self, reached: Position) -> Int {
  claim result == @cost_of_path(reached)

  @steps.sum(step => step.cost_to(reached))
}

fn Step.cost_to(self, reached: Position) -> Int {
  claim result == @cost_of_passes(@passes, reached)

  proof passes_add_up(self, @passes, reached)
  whole = min(@times_passed(reached), @passes)
  is_inside = reached.layer == @layer and reached.segment == @segment and reached.pass < @passes
  part = if is_inside { min(reached.along_mm.units, @length) } else { 0 }
  begun = if part > 0 { whole + 1 } else { whole }
  work = @cutting + @wear
  @travel_for(begun) + whole * work + work * part / @length
}

// Returns how many times the machine has left this segment behind.
fn Step.times_passed(self, reached: Position) -> Int {
  if reached.layer != @layer {
    return if reached.layer > @layer { @passes } else { 0 }
  }

  if reached.segment > @segment { reached.pass + 1 } else { reached.pass }
}

fn Step.travel_for(self, passes: Int) -> Int {
  if passes == 0 { 0 } else { @first_travel + (passes - 1) * @later_travel }
}

// The rule for charging, a pass at a time. The functions above are proved to follow it.

// The microns of this segment that have been cut on one pass.
spec fn Step.completed(self, pass: Int, reached: Position) -> Int {
  here = (Int(@layer), pass, Int(@segment))
  there = (Int(reached.layer), Int(reached.pass), Int(reached.segment))
  if here < there {
    @length
  } else if here == there {
    min(reached.along_mm.units, @length)
  } else {
    0
  }
}

// A segment costs nothing until some of it is cut. Then it costs the travel to it, and a share of
// its cutting and wear by length, rounded down.
spec fn Step.cost_of_pass(self, pass: Int, reached: Position) -> Int {
  completed = @completed(pass, reached)
  if completed == 0 { return 0 }
  travel = if pass == 0 { @first_travel } else { @later_travel }
  travel + (@cutting + @wear) * completed / @length
}

spec fn Step.cost_of_passes(self, count: Int, reached: Position) -> Int {
  claim result >= 0

  if count <= 0 {
    0
  } else {
    @cost_of_passes(count - 1, reached) + @cost_of_pass(count - 1, reached)
  }
}

pub spec fn Meter.cost_of_path(self, reached: Position) -> Int {
  @steps.sum(step => step.cost_of_passes(step.passes, reached))
}

proof fn passes_add_up(step: Step, count: Int, reached: Position) {
  require 0 <= count <= step.passes

  spec whole = min(step.times_passed(reached), count)
  spec is_inside =
    reached.layer == step.layer and reached.segment == step.segment and reached.pass < count
  spec part = if is_inside { min(reached.along_mm.units, step.length) } else { 0 }
  spec work = step.cutting + step.wear
  claim step.cost_of_passes(count, reached)
    == step.travel_for(if part > 0 { whole + 1 } else { whole })
      + whole * work
      + work * part / step.length

  if count > 0 { passes_add_up(step, count - 1, reached) }
}

// A job that stops before it has cut anything costs nothing.
pub proof fn nothing_cut_is_free(meter: Meter) { claim meter.cost_of_path(beginning) == 0 }

// Stopping earlier never costs more.
pub proof fn cost_only_grows(meter: Meter, earlier: Position, later: Position) {
  require earlier <= later

  claim 0 <= meter.cost_of_path(earlier) <= meter.cost_of_path(later)
}

// What was quoted for this layer and the ones after it.
pub spec fn Meter.cost_from_layer(self, layer: Int) -> Int {
  @steps.sum(step => if step.layer >= layer { step.whole_cost() } else { 0 })
}

spec fn Step.whole_cost(self) -> Int { @passes * (@cutting + @wear) + @travel_for(@passes) }

// Cutting from the start of a layer to the end costs all of those layers, and none of the others.
pub proof fn skipped_layers_are_free(meter: Meter, layer: Size) {
  spec start = Position { ..beginning, layer }
  claim meter.cost_of_path(meter.end()) - meter.cost_of_path(start) == meter.cost_from_layer(layer)

  prove every step in meter.steps {
    step.cost_of_passes(step.passes, meter.end()) - step.cost_of_passes(step.passes, start)
      == if step.layer >= layer { step.whole_cost() } else { 0 }
  } by {
    passes_add_up(step, step.passes, meter.end())
  }
}
