// The tests that `State.rules` makes of a job. They read any member's job. They repeat the routes'
// tests on purpose, so that one slip can't change both.
//
// `was` is a row before a change and `new` is that row after it. Either is none if there's no such
// row. `now` is always the time.
part of state

fn job_in(row: Private<Job>?) -> Job? {
  stored = try row
  stored.read(private_rows.read_as(stored.owner))
}

fn plan_in(stored: Private<Plan>) -> read Plan? { stored.read(private_rows.read_as(stored.owner)) }

fn State.has_open_job(self, id: Str) -> Bool { job_in(@jobs.get(id))?.status.is_open == true }

fn keeps_quote(was: Private<Job>?, new: Private<Job>?) -> Bool {
  earlier = job_in(was) else return true
  later = job_in(new) else return false
  was?.owner == new?.owner
    and earlier.quote == later.quote
    and earlier.quoted_at == later.quoted_at
    and earlier.material == later.material
    and earlier.power == later.power
}

fn becomes(was: Private<Job>?, new: Private<Job>?, status: Status) -> Bool {
  job_in(new)?.status == status and job_in(was)?.status != status
}

fn goes_ahead(was: Private<Job>?, new: Private<Job>?) -> Bool {
  becomes(was, new, :quoted) or becomes(was, new, :accepted) or becomes(was, new, :running)
}

fn is_time_up(row: Private<Job>?, now: Moment) -> Bool {
  job_in(row) is some(job) and now >= job.quoted_at + 168h
}

table may_move(from: Status, to: Status) -> Bool {
  :quoted or :stopped | :accepted or :canceled => true
  :quoted             | :expired               => true
  :accepted           | :running or :canceled  => true
  :running            | :stopped or :finished  => true
  _                   | _                      => false
}

// A job begins as a quote. It gains a run when it stops running, and at no other time.
fn takes_one_step(was: Private<Job>?, new: Private<Job>?) -> Bool {
  later = job_in(new) else return true
  earlier = job_in(was) else return later.status is :quoted and later.runs.is_empty()
  new_runs = if earlier.status is :running and later.status is not :running { 1 } else { 0 }
  (later.status == earlier.status or may_move(earlier.status, later.status))
    and later.runs.size == earlier.runs.size + new_runs
}

fn State.is_quoted_from_plan(self, id: Str, row: Private<Job>?) -> Bool {
  job = job_in(row) else return true
  matches = @plans.read(id, stored => {
    row?.owner == stored.owner and plan_in(stored) is some(plan) and is_quoted_from(job, plan)
  })

  matches == true
}

fn is_quoted_from(job: Job, plan: Plan) -> Bool {
  plan.layers.all(layer => layer.power <= job.power)
    and plan.layers.any(layer => layer.power == job.power)
    and job.quote == plan.meter.quote()
    and job.segment_count == plan.meter.steps.size
    and job.reached == meter.beginning
}

fn State.allows_power(self, row: Private<Job>?) -> Bool {
  job = job_in(row) else return false
  @materials.get(job.material) is some(material) and job.power <= material.max_power
}

fn run_count(row: Private<Job>?) -> Int { job_in(row)?.runs.size else 0 }

fn has_same_runs(was: Private<Job>?, new: Private<Job>?) -> Bool {
  job_in(was) is some(earlier) and job_in(new) is some(later) and earlier.runs == later.runs
}

// An ended run stays as it was, apart from being forgiven.
fn keeps_its_past(was: Private<Job>?, new: Private<Job>?) -> Bool {
  earlier = job_in(was) else return true
  later = job_in(new) else return false
  earlier.reached <= later.reached and begins_with(later.runs, earlier.runs)
}

fn begins_with(runs: [Run], earlier: [Run]) -> Bool {
  claim if runs == earlier { result }

  earlier.size <= runs.size and every i, run in earlier { is_same_run(run, runs[i]) }
}

fn is_same_run(was: Run, new: Run) -> Bool {
  // A new field won't compile until it's listed here.
  Run { report, ended_at, charge_ms, forgiven_by: _, reported_by } = new
  was.report == report
    and was.ended_at == ended_at
    and was.charge_ms == charge_ms
    and was.reported_by == reported_by
}

// A new run names whoever is making the change.
fn names_its_reporter(was: Private<Job>?, new: Private<Job>?, user_id: Str) -> Bool {
  later = job_in(new) else return true
  run = later.runs.get(run_count(was)) else return true
  match run.reported_by {
    some(:machine) => access.is_machine(user_id)
    some(:steward(id)) => id == user_id and not access.is_machine(user_id)
    none => false
  }
}

// Without a new run, a job moves along its path only as it resumes, and to the start of one of its
// later layers.
fn State.skips_only_on_resuming(self, id: Str, was: Private<Job>?, new: Private<Job>?) -> Bool {
  earlier = job_in(was) else return true
  later = job_in(new) else return true
  if later.runs.size > earlier.runs.size or later.reached == earlier.reached { return true }

  layer = later.reached.layer
  has_layer = @plans.read(id, stored => {
    plan_in(stored) is some(plan) and layer < plan.meter.layer_count
  })

  earlier.status is :stopped
    and later.status is :accepted
    and has_layer == true
    and layer > earlier.reached.layer
    and later.reached == Position { layer, pass: 0, segment: 0, along_mm: 0 }
}

// A new run is dated now, and is charged by the meter that was saved with the quote.
fn State.charges_new_path(
  self,
  id: Str,
  was: Private<Job>?,
  new: Private<Job>?,
  now: Moment,
) -> Bool {
  earlier = job_in(was) else return true
  later = job_in(new) else return true
  run = later.runs.get(earlier.runs.size) else return true
  matches = @plans.read(id, stored => {
    plan_in(stored) is some(plan) and is_metered(run, plan.meter, earlier.reached, later.reached)
  })

  matches == true and run.ended_at == now
}

fn is_metered(run: Run, job_meter: Meter, from: Position, to: Position) -> Bool {
  reported = match run.report {
    :finished => job_meter.end()
    :stopped(stop) | :fault(stop) => stop.at
  }

  to == max(from, reported) and run.charge_ms == job_meter.cost_to(to) - job_meter.cost_to(from)
}

fn is_forgiven_by_right(
  was: Private<Job>?,
  new: Private<Job>?,
  by_steward: Bool,
  user_id: Str,
) -> Bool {
  later = job_in(new) else return true
  earlier = job_in(was) else return later.runs.all(run => run.forgiven_by is none)
  forgives_only_as(earlier.runs, later.runs, by_steward, user_id)
}

// A run's `forgiven_by` changes only from none, to the steward who is making the change.
fn forgives_only_as(earlier: [Run], later: [Run], by_steward: Bool, user_id: Str) -> Bool {
  claim if later == earlier { result }

  every i, run in later {
    forgiver = earlier.get(i)?.forgiven_by
    run.forgiven_by == forgiver or (by_steward and forgiver is none and run.forgiven_by == user_id)
  }
}

fn held_by(row: Private<Job>?) -> Int { job_in(row)?.held_ms() else 0 }

// Returns whether a member's totals leave room for `more_ms` this month.
fn State.has_room_for(self, member: Str, more_ms: Int, now: Moment) -> Bool {
  allowance = @allowances.get(member) else return false
  @total_charged(member, month_of(now)) + @total_held(member) + more_ms
    <= allowance.monthly_minutes * 60_000
}

fn paid_in(month: time.YearMonth, row: Private<Job>) -> Int {
  job = job_in(row) else return 0
  job.runs.sum(run => {
    if run.forgiven_by is none and month_of(run.ended_at) == month { run.charge_ms } else { 0 }
  })
}

// These two return how much a change adds for one member, going by the jobs themselves.
fn added_holds(before: State, after: State, member: Str) -> i128 {
  after.jobs.total_change(before.jobs, row => if row.owner == member { held_by(row) } else { 0 })
}

fn added_charges(before: State, after: State, member: Str, month: time.YearMonth) -> i128 {
  after.jobs.total_change(before.jobs, row => if row.owner == member {
    paid_in(month, row)
  } else {
    0
  })
}

// The totals that the changed jobs count toward have moved by as much as their jobs have. Each is
// checked only once, since shutting a member out may change 200 jobs that share it.
fn totals_follow_jobs(before: State, after: State) -> Bool {
  var months_by_member = Map<Text, Set<time.YearMonth>>()
  _ = after.jobs.all_changes(before.jobs, (_, _, new) => {
    if new is some(row) and job_in(row) is some(job) {
      months_by_member.get_or_insert(row.owner, Set())
        .extend(job.runs.map(run => month_of(run.ended_at)))
    }

    true
  })

  months_by_member.all((member, months) => {
    after.total_held(member) == before.total_held(member) + added_holds(before, after, member)
      and months.all(month => {
        after.total_charged(member, month)
          == before.total_charged(member, month) + added_charges(before, after, member, month)
      })
  })
}
