// The stored data, and the rules that every change to it has to pass.
part job_rules, valid_state

import time
import server/private_rows { Private }
import server/saved_state { Tx }
import server/store
import ./access
import ./drawing { Power }
import ./job { Job, month_of, Run, Status }
import ./meter { Meter, Position }
import ./plan { Plan }
import ./pricing { Settings }

pub data Material { max_power: Power }

pub type Minutes = Int where 0 <= it <= 1_000_000
pub data Allowance { monthly_minutes: Minutes }

// The totals are kept by the store, and `State.rules` checks them against the jobs that they add
// up.
pub data JobIndexes {
  member: store.Index<Text>,
  open_segments: store.Index<Text>,                 // by member
  held_ms: store.Index<Text>,                       // by member
  charged_ms: store.Index<(Text, time.YearMonth)>,  // by member and month
  queue: store.Index<Text>,                         // by id
  forgivable: store.Index<Text>,                    // by id
  expires: store.Due,
}

pub JobIndexes is store.Indexes<Text, Private<Job>> {
  fn add_keys(edit self, id: Text, stored: Private<Job>) {
    job = stored.read_for_index(@member)
    @member.add(stored.owner)
    if job.status.is_open { @open_segments.add_amount(stored.owner, job.segment_count) }
    if job.status.holds_time { @held_ms.add_amount(stored.owner, job.held_ms()) }
    if job.status is :accepted | :running { @queue.add(id) }
    if job.runs.any(run => run.is_forgivable()) { @forgivable.add(id) }
    @expires.add(job.expires_at())
    for run in job.runs {
      @charged_ms.add_amount((stored.owner, month_of(run.ended_at)), run.paid_ms())
    }
  }
}

pub type State {
  pub settings: Settings = Settings {},
  pub materials: store.Table<Text, Material> = store.Table(),  // by name
  pub allowances: store.Table<Text, Allowance> = store.Table(),  // by member
  pub jobs: store.Table<Text, Private<Job>, store.InMemory, JobIndexes> = store.Table(),  // by id
  pub plans: store.Table<Text, Private<Plan>> = store.Table(),  // by the job's id
}

pub State is store.Tables

pub const database = saved_state.Database<State>.new()

pub fn State.total_held(self, member: Str) -> Size { @jobs.sum_by(it => it.held_ms, member) }

pub fn State.total_charged(self, member: Str, month: time.YearMonth) -> Size {
  @jobs.sum_by(it => it.charged_ms, (member, month))
}

pub fn State.open_job_count(self, member: Str) -> Int {
  @jobs.count_by(it => it.open_segments, member)
}

pub fn State.open_segment_count(self, member: Str) -> Size {
  @jobs.sum_by(it => it.open_segments, member)
}

// Saves a job that has changed. Its plan is large, and goes once there's nothing left to cut.
pub fn State.save(edit self, entry: access.Entry) {
  @jobs.put(entry.id, Private(entry.member, entry.job))
  if not entry.job.status.is_open { @plans.remove(entry.id) }
}

pub State is saved_state.Stored {
  keeps_members = true

  // This runs after every change, whichever route made it. If a rule is broken, nothing is saved.
  fn rules(before: State, after: State, edit tx: Tx) {
    // A new table won't compile until it's listed here.
    State { settings, materials, allowances, jobs, plans } = after

    by_steward = access.is_steward(tx.role)
    settings_by_steward = by_steward or settings == before.settings
    settings_rule = tx.keeps_rule("only a steward changes the settings", settings_by_steward)
    proved require settings_rule

    limits_by_steward = materials.all_changes(before.materials, (_, _, _) => by_steward)
    limits_rule = tx.keeps_rule("only a steward changes a material", limits_by_steward)
    proved require limits_rule

    allowances_by_steward = allowances.all_changes(before.allowances, (_, _, _) => by_steward)
    allowances_rule = tx.keeps_rule("only a steward changes an allowance", allowances_by_steward)
    proved require allowances_rule

    plans_are_fixed = plans.all_changes(before.plans, (id, _, new) => {
      if new is none { not after.has_open_job(id) } else { not before.jobs.has(id) }
    })

    plans_rule = tx.keeps_rule("an open job's plan never changes", plans_are_fixed)
    proved require plans_rule

    quotes_are_fixed = jobs.all_changes(before.jobs, (_, was, new) => keeps_quote(was, new))
    quotes_rule = tx.keeps_rule("a job keeps its member and its quote", quotes_are_fixed)
    proved require quotes_rule

    ordered_by_member = jobs.all_changes(before.jobs, (_, was, new) => {
      new?.owner == tx.user_id or not (becomes(was, new, :quoted) or becomes(was, new, :accepted))
    })

    order_rule = tx.keeps_rule("only its member orders a job", ordered_by_member)
    proved require order_rule

    is_by_machine = access.is_machine(tx.user_id)
    started_by_machine = jobs.all_changes(
      before.jobs,
      (_, was, new) => is_by_machine or not becomes(was, new, :running),
    )
    start_rule = tx.keeps_rule("only the machine starts a job", started_by_machine)
    proved require start_rule

    canceled_by_right = jobs.all_changes(before.jobs, (_, was, new) => {
      by_steward or new?.owner == tx.user_id or not becomes(was, new, :canceled)
    })

    cancel_rule = tx.keeps_rule("only its member or a steward cancels a job", canceled_by_right)
    proved require cancel_rule

    in_order = jobs.all_changes(before.jobs, (_, was, new) => takes_one_step(was, new))
    status_rule = tx.keeps_rule("a job is accepted, started and charged in that order", in_order)
    proved require status_rule

    dated_now = jobs.all_changes(before.jobs, (_, was, new) => {
      was is not none or job_in(new)?.quoted_at == tx.now
    })

    date_rule = tx.keeps_rule("a quote is dated when it's made", dated_now)
    proved require date_rule

    accepted_in_time = jobs.all_changes(before.jobs, (_, was, new) => {
      not (job_in(was)?.status == :quoted
        and becomes(was, new, :accepted)
        and is_time_up(was, tx.now))
    })

    deadline_rule =
      tx.keeps_rule("a quote is accepted only before its time is up", accepted_in_time)
    proved require deadline_rule

    expired_when_due = jobs.all_changes(before.jobs, (_, was, new) => {
      is_time_up(was, tx.now) or not becomes(was, new, :expired)
    })

    expiry_rule = tx.keeps_rule("a quote expires only once its time is up", expired_when_due)
    proved require expiry_rule

    runs_are_untouched = jobs.all_changes(before.jobs, (_, was, new) => {
      not (becomes(was, new, :expired) or becomes(was, new, :canceled)) or has_same_runs(was, new)
    })

    closing_rule =
      tx.keeps_rule("expiring or canceling a job changes none of its runs", runs_are_untouched)
    proved require closing_rule

    quoted_from_plan = jobs.all_changes(before.jobs, (id, was, new) => {
      was is not none or after.is_quoted_from_plan(id, new)
    })

    drawing_rule = tx.keeps_rule("a job has its drawing's power and quote", quoted_from_plan)
    proved require drawing_rule

    within_limit = jobs.all_changes(before.jobs, (_, was, new) => {
      after.allows_power(new) or not goes_ahead(was, new)
    })

    power_rule =
      tx.keeps_rule("a job goes ahead only within its material's power limit", within_limit)
    proved require power_rule

    may_report = by_steward or is_by_machine
    reported_by_staff =
      jobs.all_changes(before.jobs, (_, was, new) => may_report or run_count(was) == run_count(new))
    report_rule = tx.keeps_rule("only the machine or a steward ends a run", reported_by_staff)
    proved require report_rule

    reporter_is_named =
      jobs.all_changes(before.jobs, (_, was, new) => names_its_reporter(was, new, tx.user_id))
    reporter_rule = tx.keeps_rule("a run names who reported it", reporter_is_named)
    proved require reporter_rule

    past_is_fixed = jobs.all_changes(before.jobs, (_, was, new) => keeps_its_past(was, new))
    past_rule = tx.keeps_rule("a job keeps its runs, and never goes back", past_is_fixed)
    proved require past_rule

    skips_on_resuming = jobs.all_changes(before.jobs, (id, was, new) => {
      before.skips_only_on_resuming(id, was, new)
    })

    skip_rule = tx.keeps_rule("a job skips only as it resumes, to a later layer", skips_on_resuming)
    proved require skip_rule

    charged_by_meter = jobs.all_changes(before.jobs, (id, was, new) => {
      before.charges_new_path(id, was, new, tx.now)
    })

    charge_rule = tx.keeps_rule("a run is charged for just its new path", charged_by_meter)
    proved require charge_rule

    forgiven_by_steward = jobs.all_changes(before.jobs, (_, was, new) => {
      is_forgiven_by_right(was, new, by_steward, tx.user_id)
    })

    forgiveness_rule =
      tx.keeps_rule("only a steward forgives a run, once and for good", forgiven_by_steward)
    proved require forgiveness_rule

    hold_fits = jobs.all_changes(before.jobs, (_, was, new) => {
      more_ms = held_by(new) - held_by(was)
      more_ms <= 0 or (new is some(row) and before.has_room_for(row.owner, more_ms, tx.now))
    })

    hold_rule = tx.keeps_rule("time is held only if it fits the allowance", hold_fits)
    proved require hold_rule

    // The next two are only checked, since a proof doesn't know what an index's totals add up.
    holds_fit = jobs.all_changes(before.jobs, (_, was, new) => {
      held_by(new) <= held_by(was)
        or (new is some(row) and after.has_room_for(row.owner, 0, tx.now))
    })

    tx.guard_rule("a change's holds fit the allowance together", holds_fit)

    tx.guard_rule("a member's totals add up their jobs", totals_follow_jobs(before, after))

    // So is this, since it rests on the library's sign-in.
    member_is_let_in = jobs.all_changes(before.jobs, (_, was, new) => {
      not (goes_ahead(was, new)
        and new is some(row)
        and tx.members.get(row.owner)?.disabled == true)
    })

    tx.guard_rule("no job goes ahead while its member is shut out", member_is_let_in)

    // A request may break a quota, and then gets 409 with its message.
    is_adding = jobs.size() > before.jobs.size()
    has_room =
      after.open_job_count(tx.user_id) <= 200 and after.open_segment_count(tx.user_id) <= 250_000

    tx.guard_rule(
      "a member has at most 200 open jobs, of 250,000 segments in all",
      has_room or not is_adding,
      message: "You have too many open jobs. Cancel some first.",
    )

    // Closed jobs are kept for good, so this bounds the memory that no steward can free.
    tx.guard_rule(
      "a member has at most 10,000 jobs",
      jobs.count_by(it => it.member, tx.user_id) <= 10_000 or not is_adding,
      message: "You have too many jobs.",
    )

    // These never run. They're about rows that a change doesn't edit, too.
    if not tx.skips_proof {
      proved require if before.is_valid() { after.is_valid() }
      proved require if before.is_valid() { starts_only_safe_drawings(before, after) }
    }
  }
}
