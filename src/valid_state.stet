// What's true of every stored job, however many changes it has been through. `State.rules` proves
// that each change keeps it true.
part of state

spec fn State.is_valid(self) -> Bool {
  every id: Text {
    if job_in(@jobs.row(id)) is some(job) and job.status is not :finished | :canceled | :expired {
      @plans.row(id) is some(stored) and plan_in(stored) is some(plan) and agrees_with(job, plan)
    }
  }
}

pub proof fn new_state_is_valid() { claim State {}.is_valid() }

// The drawing is within the job's power, the meter follows the drawing, and the job's quote is the
// meter's. Its charges are for path that's behind it, though it may have skipped some of that.
spec fn agrees_with(job: Job, plan: Plan) -> Bool {
  (every layer in plan.layers { layer.power <= job.power })
    and pricing.follows(plan.meter, plan.layers)
    and job.quote.total_ms == plan.meter.cost_of_path(plan.meter.end())
    and job.runs.sum(run => run.charge_ms) <= plan.meter.cost_of_path(job.reached)
}

// The harm that the power limit is there to prevent: the machine never begins a drawing that has a
// layer over its material's limit.
spec fn starts_only_safe_drawings(before: State, after: State) -> Bool {
  every id: Text {
    if job_in(after.jobs.row(id)) is some(job) and job.status is :running {
      job_in(before.jobs.row(id))?.status == :running or after.has_safe_drawing(id, job.material)
    }
  }
}

spec fn State.has_safe_drawing(self, id: Str, material_name: Str) -> Bool {
  opaque

  @materials.row(material_name) is some(material)
    and @plans.row(id) is some(stored)
    and plan_in(stored) is some(plan)
    and every layer in plan.layers { layer.power <= material.max_power }
}

// Each job is as it was, or has been canceled and lost its plan.
pub spec fn only_cancels(before: State, after: State) -> Bool {
  every id: Text {
    (identical(after.jobs.row(id), before.jobs.row(id))
        and identical(after.plans.row(id), before.plans.row(id)))
      or (is_cancellation(before.jobs.row(id), after.jobs.row(id)) and after.plans.row(id) is none)
  }
}

spec fn is_cancellation(was: Private<Job>?, new: Private<Job>?) -> Bool {
  was?.owner == new?.owner
    and job_in(was) is some(earlier)
    and job_in(new) is some(later)
    and earlier.status is :quoted | :accepted | :stopped
    and later.status is :canceled
    and later.differs_only_in_status(earlier)
}
