// One job, from its quote onward. Only this module can change one.
import server/store
import ./drawing { Layer, Power }
import ./meter { Meter, Quote }

pub type Status = quoted

pub type Job {
  pub readonly name: Text,
  pub readonly material: Text,
  pub readonly power: Power,  // the highest of any layer
  pub readonly segment_count: Size,
  pub readonly quote: Quote,
  pub readonly quoted_at: Moment,
  pub readonly status: Status,
}

pub Job is store.Row, Equal

// The large part of a job, which is stored apart from it. The meter is saved, and not worked out
// again, so that neither new settings nor a new release can change what a job costs.
pub data Plan { layers: List<Layer>, meter: Meter }

pub fn Job.new(name: Str, material: Str, plan: Plan, now: Moment) -> Job {
  require not plan.layers.is_empty()

  claim every layer in plan.layers { layer.power <= result.power }
  claim any layer in plan.layers { layer.power == result.power }
  claim result.quote.total_ms == plan.meter.cost_of_path(plan.meter.end())

  strongest = plan.layers.max_by(layer => layer.power) else panic("there is a layer")
  Job {
    name,
    material,
    power: strongest.power,
    segment_count: plan.meter.steps.size,
    quote: plan.meter.quote(),
    quoted_at: now,
    status: :quoted,
  }
}
