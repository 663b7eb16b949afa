// The tests that `State.rules` makes of a job. They read any member's job. They repeat the routes'
// tests on purpose, so that one slip can't change both.
part of state

fn job_in(row: Private<Job>?) -> Job? {
  stored = try row
  stored.read(private_rows.read_as(stored.owner))
}

fn State.has_open_job(self, id: Str) -> Bool { job_in(@jobs.get(id))?.status.is_open == true }

fn keeps_quote(was: Private<Job>?, now: Private<Job>?) -> Bool {
  earlier = job_in(was) else return true
  later = job_in(now) else return false
  was?.owner == now?.owner
    and earlier.quote == later.quote
    and earlier.material == later.material
    and earlier.power == later.power
}

fn becomes(was: Private<Job>?, now: Private<Job>?, status: Status) -> Bool {
  job_in(now)?.status == status and job_in(was)?.status != status
}

fn State.allows_power(self, row: Private<Job>?) -> Bool {
  job = job_in(row) else return false
  @materials.get(job.material) is some(material) and job.power <= material.max_power
}

fn run_count(row: Private<Job>?) -> Int { job_in(row)?.runs.size else 0 }

fn forgiven_count(row: Private<Job>?) -> Int {
  job = job_in(row) else return 0
  job.runs.count(run => run.forgiven_by is not none)
}

fn held_by(row: Private<Job>?) -> Int { job_in(row)?.held_ms() else 0 }

fn State.is_within_allowance(self, member: Str, now: Moment) -> Bool {
  allowance = @allowances.get(member) else return false
  charged_ms = @jobs.sum_by(it => it.charged_ms, (member, month_of(now)))
  charged_ms + @jobs.sum_by(it => it.held_ms, member) <= allowance.monthly_minutes * 60_000
}
