// One job, from its quote onward. Only this module can change one.
import error
import json { Json }
import time
import server/store
import ./drawing { Power }
import ./meter { Meter, Position, Quote }
import ./plan { Plan }

// An open job may still be cut. A job that holds time has the rest of its quote set aside
// from the allowance.
pub table Status | is_open: Bool | holds_time: Bool {
  quoted         | true          | false
  accepted       | true          | true
  running        | true          | true
  stopped        | true          | true
  finished       | false         | false
  canceled       | false         | false
  expired        | false         | false
}

// How a run ended. It's `stopped` if someone chose to stop it, and `fault` if the machine failed.
pub type Report = finished | stopped(Stop) | fault(Stop)
pub data Stop { at: Position }
pub Report is Json { tag = :member("outcome") }

// Who sent a report. A steward is named by their id.
pub type Reporter = machine | steward(Text)

// A run that has ended. Forgiving it leaves `charge_ms` alone, so its path still counts as metered.
pub data Run {
  report: Report,
  ended_at: Moment,
  charge_ms: Size,
  forgiven_by: Text? = none,
  reported_by: Reporter? = none,  // none if the run was saved before this was recorded
}

pub fn Run.paid_ms(self) -> Size {
  if @forgiven_by is none { @charge_ms } else { 0 }
}

pub fn Run.is_forgivable(self) -> Bool { @report is :fault(_) and @forgiven_by is none }

pub fn month_of(moment: Moment) -> time.YearMonth {
  date = time.date(moment)
  time.YearMonth { year: date.year, month: date.month }
}

pub type Job {
  pub readonly name: Text,
  pub readonly material: Text,
  pub readonly power: Power,  // the highest of any layer
  pub readonly segment_count: Size,
  pub readonly quote: Quote,
  pub readonly quoted_at: Moment,
  pub readonly status: Status,
  pub readonly reached: Position = meter.beginning,  // all path before it is cut or skipped
  pub readonly runs: List<Run> = [],
}
  // However often a job stops and resumes, its runs add up to no more than its quote.
  claim @runs.sum(run => run.charge_ms) <= @quote.total_ms
  claim every run in @runs { run.forgiven_by is none or run.report is :fault(_) }
  // Nothing is charged until the quote has been accepted.
  claim @status is not :quoted or @runs.is_empty()

  // Only `end_run` charges anything.
  claim every method except [end_run] {
    @runs.map(run => run.charge_ms) == (old @runs).map(run => run.charge_ms)
  }

  // Only a run or a skip moves the job along its path, and neither moves it back.
  claim every method except [end_run, skip_to] { @reached == old @reached }
  claim every method { @reached >= old @reached }

  claim every method { @quote == old @quote }

pub Job is store.Row, Equal

pub fn Job.new(name: Str, material: Str, plan: Plan, now: Moment) -> Job {
  require not plan.layers.is_empty()

  claim every layer in plan.layers { layer.power <= result.power }
  claim any layer in plan.layers { layer.power == result.power }
  claim result.quote.total_ms == plan.meter.cost_of_path(plan.meter.end())
  claim result.reached == meter.beginning and result.runs.is_empty()
  claim plan.meter.cost_of_path(result.reached) == 0

  strongest = plan.layers.max_by(layer => layer.power) else panic("there is a layer")
  Job {
    name,
    material,
    power: strongest.power,
    segment_count: plan.meter.steps.size,
    quote: plan.meter.quote(),
    quoted_at: now,
    status: :quoted,
  }
}

// What the path costs as far as the job has reached, apart from any that it skipped.
fn Job.metered_ms(self) -> Int { @runs.sum(run => run.charge_ms) }

fn Job.is_metered_by(self, job_meter: Meter) -> Bool {
  job_meter.cost_to(job_meter.end()) == @quote.total_ms
    and job_meter.cost_to(@reached) >= @metered_ms()
}

// What the member has paid.
pub fn Job.charged_ms(self) -> Int {
  claim 0 <= result <= @quote.total_ms
  claim result == @runs.sum(run => if run.forgiven_by is none { run.charge_ms } else { 0 })

  @runs.sum(run => run.paid_ms())
}

// The time that's set aside from the member's allowance for this job.
pub fn Job.held_ms(self) -> Int {
  claim result >= 0 and result + @charged_ms() <= @quote.total_ms

  // From the day that it's accepted until it's over, a job holds all that it could still be
  // charged.
  claim if @status is :accepted | :running | :stopped {
    result == @quote.total_ms - @runs.sum(run => run.charge_ms)
  } else {
    result == 0
  }

  if @status.holds_time { @quote.total_ms - @metered_ms() } else { 0 }
}

const quote_lifetime = 168h

// Only a quote that's waiting to be accepted can expire.
pub fn Job.expires_at(self) -> Moment? {
  if @status is :quoted { @quoted_at + quote_lifetime } else { none }
}

fn Job.is_overdue(self, now: Moment) -> Bool { @expires_at() is some(deadline) and now >= deadline }

// Fails once a quote's time is up, whether or not its status says so yet.
pub fn Job.check_in_time(self, now: Moment) {
  claim fails == (@status is :expired or (@status is :quoted and now >= @quoted_at + 168h))

  if @status is :expired or @is_overdue(now) {
    fail error.conflict("The quote has expired. Ask for a new one.", code: "quote_expired")
  }
}

pub fn Job.expire(edit self, now: Moment) {
  claim succeeds == (old @status is :quoted and now >= @quoted_at + 168h)
  claim if succeeds { @status is :expired }

  if not @is_overdue(now) { fail @wrong_status() }
  @status = :expired
}

pub fn Job.fits(self, available_ms: Int) -> Bool { @quote.total_ms <= available_ms }

pub fn Job.accept(edit self, available_ms: Int) {
  claim succeeds == (old @status is :quoted and @quote.total_ms <= available_ms)
  claim if succeeds { @status is :accepted and @held_ms() == @quote.total_ms }
  claim identical(self, Job { ..old self, status: @status })

  if @status is not :quoted { fail @wrong_status() }
  if not @fits(available_ms) {
    fail error.conflict(
      "The quote is for {@quote.total_ms} ms, and {available_ms} ms are available.",
      code: "over_allowance",
    )
  }

  @status = :accepted
}

// Runs are numbered from 1.
pub fn Job.current_run(self) -> Int? {
  if @status is :running { @runs.size + 1 } else { none }
}

pub fn Job.ended_run(self, number: Int) -> Run? {
  if 1 <= number <= @runs.size { @runs[number - 1] } else { none }
}

pub fn Job.start(edit self) {
  claim succeeds == (old @status is :accepted)
  claim if succeeds { @status is :running }

  if @status is not :accepted { fail @wrong_status() }
  @status = :running
}

// Ends the current run, and charges it for the path that it completed beyond where it began.
pub fn Job.end_run(edit self, job_meter: Meter, report: Report, reporter: Reporter, now: Moment) {
  require @is_metered_by(job_meter)

  claim succeeds
    == (old @status is :running and match report {
      :finished => true
      :stopped(stop) | :fault(stop) => job_meter.is_on_path(stop.at)
    })

  // The path that's behind the job and wasn't charged is still just what was skipped.
  claim job_meter.cost_of_path(@reached) - @runs.sum(run => run.charge_ms)
    == job_meter.cost_of_path(old @reached) - (old @runs).sum(run => run.charge_ms)

  claim if fails { identical(self, old self) }
  claim if succeeds {
    match report {
      :finished => @reached == max(old @reached, job_meter.end())
      :stopped(stop) | :fault(stop) => @reached == max(old @reached, stop.at)
    }
  }

  claim if succeeds {
    @runs.size == (old @runs).size + 1
      and @runs[..@runs.size - 1] == old @runs
      and @runs[@runs.size - 1].charge_ms
        == job_meter.cost_of_path(@reached) - job_meter.cost_of_path(old @reached)
  }

  // Whatever is reported, the member pays nothing for a layer that they have left behind.
  claim if succeeds {
    @runs[@runs.size - 1].charge_ms <= job_meter.cost_from_layer(old @reached.layer)
  }

  // The run is recorded as it was reported, and only a finished job stops holding time.
  claim if succeeds {
    @runs.last() is some(run)
      and run.report == report
      and run.reported_by == reporter
      and run.ended_at == now
      and run.forgiven_by is none
      and (if report is :finished { @status is :finished } else { @status is :stopped })
  }

  if @status is not :running { fail @wrong_status() }
  at = report.position(job_meter)
  if report is not :finished and not job_meter.is_on_path(at) {
    fail error.new(422, "That position isn't on the job's path.", code: "not_on_path")
  }

  // A machine may back up before it resumes, and stop again short of where it had been.
  reached = max(@reached, at)

  // The charge is at least nothing, and at most what was quoted from the run's first layer on.
  proof meter.cost_only_grows(job_meter, @reached, reached)
  proof meter.cost_only_grows(job_meter, at, job_meter.end())
  proof meter.cost_only_grows(
    job_meter,
    Position { ..meter.beginning, layer: @reached.layer },
    @reached,
  )
  proof meter.skipped_layers_are_free(job_meter, @reached.layer)
  charge_ms = job_meter.cost_to(reached) - job_meter.cost_to(@reached)
  @runs.push(Run { report, ended_at: now, charge_ms, reported_by: reporter })
  @reached = reached
  @status = if report is :finished { :finished } else { :stopped }
}

fn Report.position(self, job_meter: Meter) -> Position {
  match self {
    :finished => job_meter.end()
    :stopped(stop) | :fault(stop) => stop.at
  }
}

// Puts a stopped job back in the queue. Its time is still held, so it always fits.
pub fn Job.resume(edit self) {
  claim succeeds == (old @status is :stopped)
  claim if succeeds { @status is :accepted }

  if @status is not :stopped { fail @wrong_status() }
  @status = :accepted
}

// Has the next run begin at the start of a later layer. What's passed over is never charged.
pub fn Job.skip_to(edit self, layer: Int, layer_count: Size) {
  claim succeeds == (old @reached.layer < layer < layer_count)
  claim if fails { identical(self, old self) }
  claim if succeeds {
    @reached == Position { layer, pass: 0, segment: 0, along_mm: 0 }
  }

  claim identical(self, Job { ..old self, reached: @reached })

  if layer <= @reached.layer or layer >= layer_count { fail bad_layer() }
  @reached = Position { ..meter.beginning, layer }
}

pub fn bad_layer() -> error.Error {
  error.new(422, "That isn't one of the job's later layers.", code: "bad_layer")
}

pub fn Job.forgive(edit self, number: Int, steward: Str) {
  claim succeeds
    == (1 <= number <= @runs.size
      and (old @runs)[number - 1].report is :fault(_)
      and (old @runs)[number - 1].forgiven_by is none)
  claim if fails { identical(self, old self) }
  claim if succeeds {
    @charged_ms() == (old self).charged_ms() - @runs[number - 1].charge_ms
  }

  // It changes nothing but who forgave that run.
  claim if succeeds {
    @runs == (old @runs).with_item_at(number - 1, Run {
      ..(old @runs)[number - 1],
      forgiven_by: steward,
    })
  }

  run = error.found(@ended_run(number))
  if run.report is not :fault(_) {
    fail error.conflict("That run wasn't stopped by a fault.", code: "not_a_fault")
  }

  if run.forgiven_by is not none {
    fail error.conflict("That run has already been forgiven.", code: "already_forgiven")
  }

  @runs[number - 1].forgiven_by = steward
}

// A running job can't be canceled, since its run still has to be charged.
pub fn Job.cancel(edit self) {
  claim succeeds == (old @status is :quoted | :accepted | :stopped)
  claim if succeeds { @status is :canceled and @held_ms() == 0 }

  if not @status.is_open or @status is :running { fail @wrong_status() }
  @status = :canceled
}

pub spec fn Job.differs_only_in_status(self, other: Job) -> Bool {
  identical(self, Job { ..other, status: @status })
}

fn Job.wrong_status(self) -> error.Error {
  error.conflict("The job is {@status}.", code: "wrong_status")
}
