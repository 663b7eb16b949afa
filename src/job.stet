// One job, from its quote onward. Only this module can change one.
import error
import server/store
import ./drawing { Layer, Power }
import ./meter { Meter, Quote }

// An open job may still be cut. A job that holds time has its quote set aside from the allowance.
pub table Status | is_open: Bool | holds_time: Bool {
  quoted         | true          | false
  accepted       | true          | true
  canceled       | false         | false
}

pub type Job {
  pub readonly name: Text,
  pub readonly material: Text,
  pub readonly power: Power,  // the highest of any layer
  pub readonly segment_count: Size,
  pub readonly quote: Quote,
  pub readonly quoted_at: Moment,
  pub readonly status: Status,
}
  claim @quote.total_ms >= 0

pub Job is store.Row, Equal

// The large part of a job, which is stored apart from it. The meter is saved, and not worked out
// again, so that neither new settings nor a new release can change what a job costs.
pub data Plan { layers: List<Layer>, meter: Meter }

pub fn Job.new(name: Str, material: Str, plan: Plan, now: Moment) -> Job {
  require not plan.layers.is_empty()

  claim every layer in plan.layers { layer.power <= result.power }
  claim any layer in plan.layers { layer.power == result.power }
  claim result.quote.total_ms == plan.meter.cost_of_path(plan.meter.end())

  proof meter.cost_only_grows(plan.meter, plan.meter.end(), plan.meter.end())
  strongest = plan.layers.max_by(layer => layer.power) else panic("there is a layer")
  Job {
    name,
    material,
    power: strongest.power,
    segment_count: plan.meter.steps.size,
    quote: plan.meter.quote(),
    quoted_at: now,
    status: :quoted,
  }
}

// The time that's set aside from the member's allowance for this job.
pub fn Job.held_ms(self) -> Int {
  if @status.holds_time { @quote.total_ms } else { 0 }
}

pub fn Job.fits(self, available_ms: Int) -> Bool { @quote.total_ms <= available_ms }

pub fn Job.accept(edit self, available_ms: Int) {
  claim succeeds == (old @status is :quoted and @quote.total_ms <= available_ms)
  claim if succeeds { @status is :accepted and @held_ms() == @quote.total_ms }

  if @status is not :quoted { fail @wrong_status() }
  if not @fits(available_ms) {
    fail error.conflict(
      "The quote is for {@quote.total_ms} ms, and {available_ms} ms are available.",
      code: "over_allowance",
    )
  }

  @status = :accepted
}

pub fn Job.cancel(edit self) {
  claim if succeeds { @held_ms() == 0 }

  if not @status.is_open { fail @wrong_status() }
  @status = :canceled
}

fn Job.wrong_status(self) -> error.Error {
  error.conflict("The job is {@status}.", code: "wrong_status")
}
