// The stored data, and the rules that every change to it has to pass.
part state_rules, job_rules, valid_state

import time
import server/private_rows { Private }
import server/saved_state { Tx }
import server/store
import ./access
import ./drawing { Power }
import ./job { Job, month_of, Run, Status }
import ./meter { Meter, Position }
import ./plan { Plan }
import ./pricing { Settings }

pub data Material { max_power: Power }

pub type Minutes = Int where 0 <= it <= 1_000_000
pub data Allowance { monthly_minutes: Minutes }

// The totals are kept by the store, and `State.rules` checks them against the jobs that they add
// up.
pub data JobIndexes {
  member: store.Index<Text>,
  open_segments: store.Index<Text>,                 // by member
  held_ms: store.Index<Text>,                       // by member
  charged_ms: store.Index<(Text, time.YearMonth)>,  // by member and month
  queue: store.Index<Text>,                         // by id
  forgivable: store.Index<Text>,                    // by id
  expires: store.Due,
}

pub JobIndexes is store.Indexes<Text, Private<Job>> {
  fn add_keys(edit self, id: Text, stored: Private<Job>) {
    job = stored.read_for_index(@member)
    @member.add(stored.owner)
    if job.status.is_open { @open_segments.add_amount(stored.owner, job.segment_count) }
    if job.status.holds_time { @held_ms.add_amount(stored.owner, job.held_ms()) }
    if job.status is :accepted | :running { @queue.add(id) }
    if job.runs.any(run => run.is_forgivable()) { @forgivable.add(id) }
    @expires.add(job.expires_at())
    for run in job.runs {
      @charged_ms.add_amount((stored.owner, month_of(run.ended_at)), run.paid_ms())
    }
  }
}

pub type State {
  pub settings: Settings = Settings {},
  pub materials: store.Table<Text, Material> = store.Table(),  // by name
  pub allowances: store.Table<Text, Allowance> = store.Table(),  // by member
  pub jobs: store.Table<Text, Private<Job>, store.InMemory, JobIndexes> = store.Table(),  // by id
  pub plans: store.Table<Text, Private<Plan>> = store.Table(),  // by the job's id
}

pub State is store.Tables

pub const database = saved_state.Database<State>.new()

pub fn State.total_held(self, member: Str) -> Size { @jobs.sum_by(it => it.held_ms, member) }

pub fn State.total_charged(self, member: Str, month: time.YearMonth) -> Size {
  @jobs.sum_by(it => it.charged_ms, (member, month))
}

pub fn State.open_job_count(self, member: Str) -> Int {
  @jobs.count_by(it => it.open_segments, member)
}

pub fn State.open_segment_count(self, member: Str) -> Size {
  @jobs.sum_by(it => it.open_segments, member)
}

// Saves a job that has changed. Its plan is large, and goes once there's nothing left to cut.
pub fn State.save(edit self, entry: access.Entry) {
  @jobs.put(entry.id, Private(entry.member, entry.job))
  if not entry.job.status.is_open { @plans.remove(entry.id) }
}

pub State is saved_state.Stored {
  keeps_members = true

  // This runs after every change, whichever route made it. If a rule is broken, nothing is saved.
  fn rules(before: State, after: State, edit tx: Tx) {
    // A new table won't compile until it's listed here. Give it rules too.
    State { settings: _, materials: _, allowances: _, jobs: _, plans: _ } = after

    rules_on_steps(before, after, edit tx)
    rules_on_drawings(before, after, edit tx)
    rules_on_who_may_act(before, after, edit tx)
    rules_on_time(before, after, edit tx)
    rules_on_charges(before, after, edit tx)

    // These come last. Only the first broken rule is reported, and a bug mustn't pass for a quota.
    rules_on_quotas(before, after, edit tx)

    // These never run. They're about rows that a change doesn't edit, too.
    if not tx.skips_proof {
      proved require if before.is_valid() { after.is_valid() }
      proved require if before.is_valid() { starts_only_safe_drawings(before, after) }
    }
  }
}
