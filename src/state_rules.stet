// The rules that `State.rules` applies to every change, by subject. Each is checked as the server
// runs, and one that has a `proved require` is also proved for every route. job_rules.stet has the
// tests that they make of a job.
part of state

// A job goes forward a step at a time, and keeps its past.
fn rules_on_steps(before: State, after: State, edit tx: Tx) {
  in_order = after.jobs.all_changes(before.jobs, (_, was, new) => takes_one_step(was, new))
  status_rule = tx.keeps_rule("a job is accepted, started and charged in that order", in_order)
  proved require status_rule

  runs_are_untouched = after.jobs.all_changes(before.jobs, (_, was, new) => {
    not (becomes(was, new, :expired) or becomes(was, new, :canceled)) or has_same_runs(was, new)
  })

  closing_rule =
    tx.keeps_rule("expiring or canceling a job changes none of its runs", runs_are_untouched)
  proved require closing_rule

  past_is_fixed = after.jobs.all_changes(before.jobs, (_, was, new) => keeps_its_past(was, new))
  past_rule = tx.keeps_rule("a job keeps its runs, and never goes back", past_is_fixed)
  proved require past_rule

  skips_on_resuming = after.jobs.all_changes(before.jobs, (id, was, new) => {
    before.skips_only_on_resuming(id, was, new)
  })

  skip_rule = tx.keeps_rule("a job skips only as it resumes, to a later layer", skips_on_resuming)
  proved require skip_rule
}

// What's cut is what was quoted, and is within its material's limit.
fn rules_on_drawings(before: State, after: State, edit tx: Tx) {
  plans_are_fixed = after.plans.all_changes(before.plans, (id, _, new) => {
    if new is none { not after.has_open_job(id) } else { not before.jobs.has(id) }
  })

  plans_rule = tx.keeps_rule("an open job's plan never changes", plans_are_fixed)
  proved require plans_rule

  quotes_are_fixed = after.jobs.all_changes(before.jobs, (_, was, new) => keeps_quote(was, new))
  quotes_rule = tx.keeps_rule("a job keeps its member and its quote", quotes_are_fixed)
  proved require quotes_rule

  quoted_from_plan = after.jobs.all_changes(before.jobs, (id, was, new) => {
    was is not none or after.is_quoted_from_plan(id, new)
  })

  drawing_rule = tx.keeps_rule("a job has its drawing's power and quote", quoted_from_plan)
  proved require drawing_rule

  within_limit = after.jobs.all_changes(before.jobs, (_, was, new) => {
    after.allows_power(new) or not goes_ahead(was, new)
  })

  power_rule =
    tx.keeps_rule("a job goes ahead only within its material's power limit", within_limit)
  proved require power_rule
}

// Each change is made by someone who has the right to, and in their own name.
fn rules_on_who_may_act(before: State, after: State, edit tx: Tx) {
  (by_steward, is_by_machine) = (access.is_steward(tx.role), access.is_machine(tx.user_id))

  settings_by_steward = by_steward or after.settings == before.settings
  settings_rule = tx.keeps_rule("only a steward changes the settings", settings_by_steward)
  proved require settings_rule

  limits_by_steward = after.materials.all_changes(before.materials, (_, _, _) => by_steward)
  limits_rule = tx.keeps_rule("only a steward changes a material", limits_by_steward)
  proved require limits_rule

  allowances_by_steward = after.allowances.all_changes(before.allowances, (_, _, _) => by_steward)
  allowances_rule = tx.keeps_rule("only a steward changes an allowance", allowances_by_steward)
  proved require allowances_rule

  ordered_by_member = after.jobs.all_changes(before.jobs, (_, was, new) => {
    new?.owner == tx.user_id or not (becomes(was, new, :quoted) or becomes(was, new, :accepted))
  })

  order_rule = tx.keeps_rule("only its member orders a job", ordered_by_member)
  proved require order_rule

  canceled_by_right = after.jobs.all_changes(before.jobs, (_, was, new) => {
    by_steward or new?.owner == tx.user_id or not becomes(was, new, :canceled)
  })

  cancel_rule = tx.keeps_rule("only its member or a steward cancels a job", canceled_by_right)
  proved require cancel_rule

  started_by_machine = after.jobs.all_changes(
    before.jobs,
    (_, was, new) => is_by_machine or not becomes(was, new, :running),
  )
  start_rule = tx.keeps_rule("only the machine starts a job", started_by_machine)
  proved require start_rule

  may_report = by_steward or is_by_machine
  reported_by_staff = after.jobs.all_changes(
    before.jobs,
    (_, was, new) => may_report or run_count(was) == run_count(new),
  )
  report_rule = tx.keeps_rule("only the machine or a steward ends a run", reported_by_staff)
  proved require report_rule

  reporter_is_named =
    after.jobs.all_changes(before.jobs, (_, was, new) => names_its_reporter(was, new, tx.user_id))
  reporter_rule = tx.keeps_rule("a run names who reported it", reporter_is_named)
  proved require reporter_rule

  forgiven_by_steward = after.jobs.all_changes(before.jobs, (_, was, new) => {
    is_forgiven_by_right(was, new, by_steward, tx.user_id)
  })

  forgiveness_rule =
    tx.keeps_rule("only a steward forgives a run, once and for good", forgiven_by_steward)
  proved require forgiveness_rule

  // This is only checked, since it rests on the library's sign-in.
  member_is_let_in = after.jobs.all_changes(before.jobs, (_, was, new) => {
    not (goes_ahead(was, new) and new is some(row) and tx.members.get(row.owner)?.disabled == true)
  })

  tx.guard_rule("no job goes ahead while its member is shut out", member_is_let_in)
}

// A quote lasts 168 hours from when it's made.
fn rules_on_time(before: State, after: State, edit tx: Tx) {
  dated_now = after.jobs.all_changes(before.jobs, (_, was, new) => {
    was is not none or job_in(new)?.quoted_at == tx.now
  })

  date_rule = tx.keeps_rule("a quote is dated when it's made", dated_now)
  proved require date_rule

  accepted_in_time = after.jobs.all_changes(before.jobs, (_, was, new) => {
    not (job_in(was)?.status == :quoted
      and becomes(was, new, :accepted)
      and is_time_up(was, tx.now))
  })

  deadline_rule = tx.keeps_rule("a quote is accepted only before its time is up", accepted_in_time)
  proved require deadline_rule

  expired_when_due = after.jobs.all_changes(before.jobs, (_, was, new) => {
    is_time_up(was, tx.now) or not becomes(was, new, :expired)
  })

  expiry_rule = tx.keeps_rule("a quote expires only once its time is up", expired_when_due)
  proved require expiry_rule
}

// A run pays for its own path, and what's held fits the allowance.
fn rules_on_charges(before: State, after: State, edit tx: Tx) {
  charged_by_meter = after.jobs.all_changes(before.jobs, (id, was, new) => {
    before.charges_new_path(id, was, new, tx.now)
  })

  charge_rule = tx.keeps_rule("a run is charged for just its new path", charged_by_meter)
  proved require charge_rule

  hold_fits = after.jobs.all_changes(before.jobs, (_, was, new) => {
    more_ms = held_by(new) - held_by(was)
    more_ms <= 0 or (new is some(row) and before.has_room_for(row.owner, more_ms, tx.now))
  })

  hold_rule = tx.keeps_rule("time is held only if it fits the allowance", hold_fits)
  proved require hold_rule

  // The next two are only checked, since a proof doesn't know what an index's totals add up.
  holds_fit = after.jobs.all_changes(before.jobs, (_, was, new) => {
    held_by(new) <= held_by(was) or (new is some(row) and after.has_room_for(row.owner, 0, tx.now))
  })

  tx.guard_rule("a change's holds fit the allowance together", holds_fit)

  tx.guard_rule("a member's totals add up their jobs", totals_follow_jobs(before, after))
}

// These are only checked. A request may break one, and then gets 409 with its message.
fn rules_on_quotas(before: State, after: State, edit tx: Tx) {
  is_adding = after.jobs.size() > before.jobs.size()
  has_room =
    after.open_job_count(tx.user_id) <= 200 and after.open_segment_count(tx.user_id) <= 250_000

  tx.guard_rule(
    "a member has at most 200 open jobs, of 250,000 segments in all",
    has_room or not is_adding,
    message: "You have too many open jobs. Cancel some first.",
  )

  // Closed jobs are kept for good, so this bounds the memory that no steward can free.
  tx.guard_rule(
    "a member has at most 10,000 jobs",
    after.jobs.count_by(it => it.member, tx.user_id) <= 10_000 or not is_adding,
    message: "You have too many jobs.",
  )
}
