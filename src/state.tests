// These tests break each rule in `State.rules` on purpose. The routes never do, so nothing else
// would notice if a rule were weakened or removed. The exception is the rule on a member's totals,
// which only a slip in `JobIndexes` can break. The helpers come first, and then the tests, in the
// order of state_rules.stet.

import error
import server/members
import ./drawing { Layer }
import ./job { Report, Reporter, Stop }
import ./meter
import ./shapes { line }

// Returns the first rule that refuses this edit by `user_id`. Sam is the only steward. Jobs are
// quoted at the epoch, so `age` is how old they are at the edit.
fn broken_rule(
  before: State,
  user_id: Str,
  make_edit: fn(edit State),
  age: Duration = 0s,
) -> Text? {
  role = if user_id == "sam" { access.steward_role } else { 0 }
  var after = copy before, tx = saved_state.fake_tx(user_id, Moment.epoch() + age, role)
  make_edit(edit after)
  saved_state.run_rules(before, after, edit tx)
  tx.broken_rule.map(rule => "{rule.text()}")
}

fn is_allowed(before: State, user_id: Str, make_edit: fn(edit State)) -> Bool {
  broken_rule(before, user_id, make_edit) is none
}

// Changes that the tests make.

fn plan_at(power: Power) -> Plan {
  layer = Layer { speed: 10.0, power, passes: 2, segments: [line(0.0, 0.0, 100.0, 0.0)] }
  Plan { layers: [layer], meter: pricing.meter_for(Settings {}, [layer]) }
}

fn stop_at(along_mm: meter.Along) -> Stop {
  Stop { at: meter.Position { ..meter.beginning, along_mm } }
}

fn State.submit(edit self, id: Str, member: Str, power: Power) {
  @jobs.put(id, Private(member, Job("strip", "plywood", plan_at(power), Moment.epoch())))
  @plans.put(id, Private(member, plan_at(power)))
}

// Changes a job with none of a route's checks.
fn State.force(edit self, id: Str, change: fn(edit Job) fails error.Error) {
  var job = job_in(@jobs.get(id)) else panic("the test made that job")
  change(edit job) catch e { panic("the job refused: {e}") }
  @save(access.Entry { id, member: "ann", job })
}

fn State.accept(edit self, id: Str) { @force(id, job => job.accept(Int.max_value())) }

fn State.expire(edit self, id: Str) { @force(id, job => job.expire(Moment.epoch() + 168h)) }

fn State.start(edit self, id: Str) { @force(id, job => job.start()) }

fn State.end_run(edit self, id: Str, report: Report, reporter: Reporter = :machine) {
  plan = plan_at(80)
  @force(id, job => job.end_run(plan.meter, report, reporter, Moment.epoch()))
}

fn State.resume(edit self, id: Str) { @force(id, job => job.resume()) }

fn State.skip_to(edit self, id: Str, layer: Size) { @force(id, job => job.skip_to(layer, 100)) }

fn State.resume_from(edit self, id: Str, layer: Size) {
  @resume(id)
  @skip_to(id, layer)
}

// Puts in the job "a" from another history, which is how to make a change that Job's methods don't.
fn State.take_job_from(edit self, other: State) {
  @jobs.put("a", other.jobs.get("a") else panic("the test made that job"))
}

fn State.give_job_to(edit self, member: Str) {
  @jobs.put("a", Private(member, job_in(@jobs.get("a")) else panic("the test made that job")))
}

// States that they start from.

fn workshop() -> State {
  var state = State {}
  state.materials.put("plywood", Material { max_power: 80 })
  state.allowances.put("ann", Allowance { monthly_minutes: 1 })
  state
}

// Ann has the quotes "a" and "b". Each is for just over half of her allowance.
fn with_quotes() -> State {
  var state = workshop()
  for id in ["a", "b"] { state.submit(id, "ann", 80) }
  state
}

fn with_a_running() -> State {
  var state = with_quotes()
  state.accept("a")
  state.start("a")
  state
}

fn with_a_ended(report: Report) -> State {
  var state = with_a_running()
  state.end_run("a", report)
  state
}

// Ann's job "a" has two layers, and has stopped in the first.
fn with_layers_stopped() -> State {
  layers = List.filled(2, plan_at(50).layers[0])
  plan = Plan { layers, meter: pricing.meter_for(Settings {}, layers) }
  var state = workshop()
  state.jobs.put("a", Private("ann", Job("strips", "plywood", plan, Moment.epoch())))
  state.plans.put("a", Private("ann", plan))
  state.accept("a")
  state.start("a")
  state.force("a", job => job.end_run(plan.meter, :stopped(stop_at(40)), :machine, Moment.epoch()))
  state
}

// The rules on steps.

test "a job isn't started or charged unless its member has accepted it" {
  rule = "a job is accepted, started and charged in that order"
  other = if each(true, false) { with_a_running() } else { with_a_ended(:stopped(stop_at(40))) }
  expect broken_rule(with_quotes(), "key:1", state => state.take_job_from(other)) == rule
  expect broken_rule(workshop(), "key:1", state => state.take_job_from(other)) == rule
}

test "a running job isn't canceled or queued again without a run to charge" {
  var other = with_quotes()
  other.accept("a")
  if each(true, false) { other.force("a", job => job.cancel()) }
  expect broken_rule(with_a_running(), "ann", state => state.take_job_from(other))
    == "a job is accepted, started and charged in that order"
}

test "a job that has been accepted never expires" {
  var expired = with_quotes(), accepted = with_quotes()
  expired.expire("a")
  accepted.accept("a")
  for before in [accepted, with_a_running(), with_a_ended(:stopped(stop_at(40)))] {
    expect broken_rule(before, "ann", state => state.take_job_from(expired), age: 169h)
      == "a job is accepted, started and charged in that order"
  }
}

test "canceling a job changes none of its runs" {
  expect "expiring or canceling a job changes none of its runs"
    == broken_rule(with_a_ended(:fault(stop_at(40))), "sam", state => {
      state.force("a", job => job.forgive(1, "sam"))
      state.force("a", job => job.cancel())
    })
}

test "an ended run stays as it was" {
  other = with_a_ended(each(:stopped(stop_at(39)), :stopped(stop_at(41)), :fault(stop_at(40))))
  before = with_a_ended(:stopped(stop_at(40)))
  expect broken_rule(before, "sam", state => state.take_job_from(other))
    == "a job keeps its runs, and never goes back"
}

test "a job doesn't go back to what it skipped" {
  var skipped = with_layers_stopped(), resumed = with_layers_stopped()
  skipped.resume_from("a", 1)
  resumed.resume("a")
  expect broken_rule(skipped, "ann", state => state.take_job_from(resumed))
    == "a job keeps its runs, and never goes back"
}

test "a job skips only as its member resumes it, and to a layer that it has" {
  rule = "a job skips only as it resumes, to a later layer"
  var before = with_layers_stopped()
  expect is_allowed(before, "ann", state => state.resume_from("a", 1))
  expect not is_allowed(before, each("bo", "sam", "key:1"), state => state.resume_from("a", 1))
  expect broken_rule(before, "ann", state => state.resume_from("a", 2)) == rule

  expect broken_rule(before, "ann", state => state.skip_to("a", 1)) == rule
  before.resume("a")
  expect broken_rule(before, "ann", state => state.skip_to("a", 1)) == rule
  before.start("a")
  expect broken_rule(before, "ann", state => state.skip_to("a", 1)) == rule
}

// The rules on drawings.

test "an open job's plan never changes" {
  before = with_quotes()
  expect is_allowed(before, "ann", state => state.force("a", job => job.cancel()))
  expect not is_allowed(before, "ann", state => state.plans.put("a", Private("ann", plan_at(51))))
  expect not is_allowed(before, "ann", state => state.plans.remove("a"))
}

test "a job keeps its member and its quote" {
  (member, power) = each(("bo", 80), ("ann", 70))
  other = Private(member, Job("strip", "plywood", plan_at(power), Moment.epoch()))
  expect not is_allowed(with_quotes(), "ann", state => state.jobs.put("a", other))
  expect not is_allowed(with_quotes(), "ann", state => state.jobs.remove("a"))
}

test "a job's material, power and quote are each fixed" {
  (quoted, cooler) = (plan_at(80), plan_at(70))
  (material, plan) = each(
    ("felt", quoted),
    ("plywood", Plan { ..quoted, layers: cooler.layers }),
    ("plywood", Plan { ..quoted, meter: cooler.meter }),
  )

  other = Private("ann", Job("strip", material, plan, Moment.epoch()))
  expect broken_rule(with_quotes(), "ann", state => state.jobs.put("a", other))
    == "a job keeps its member and its quote"
}

test "a job is saved with the drawing that its power and quote came from" {
  rule = "a job has its drawing's power and quote"
  quoted = plan_at(50)
  (member, plan) = each(
    ("ann", Plan { ..quoted, layers: plan_at(51).layers }),
    ("ann", Plan { ..quoted, layers: plan_at(49).layers }),
    ("ann", Plan { ..quoted, layers: quoted.layers + plan_at(100).layers }),
    ("ann", Plan { ..quoted, meter: plan_at(80).meter }),
    ("bo", quoted),
  )

  expect rule == broken_rule(workshop(), "ann", state => {
    state.submit("a", "ann", 50)
    state.plans.put("a", Private(member, plan))
  })

  job = Private("ann", Job("strip", "plywood", quoted, Moment.epoch()))
  expect broken_rule(workshop(), "ann", state => state.jobs.put("a", job)) == rule
}

test "a job is within its material's power limit" {
  expect is_allowed(workshop(), "ann", state => state.submit("a", "ann", 80))
  expect not is_allowed(workshop(), "ann", state => state.submit("a", "ann", 81))
  expect not is_allowed(State {}, "ann", state => state.submit("a", "ann", 1))
}

test "a quote isn't accepted once its limit has been lowered" {
  var before = with_quotes()
  before.materials.put("plywood", Material { max_power: 79 })
  expect not is_allowed(before, "ann", state => state.accept("a"))
}

test "a job isn't started once its limit has been lowered" {
  var before = with_quotes()
  before.accept("a")
  expect is_allowed(before, "key:1", state => state.force("a", job => job.start()))
  before.materials.put("plywood", Material { max_power: 79 })
  expect not is_allowed(before, "key:1", state => state.force("a", job => job.start()))
}

// The rules on who may act.

test "only a steward changes the settings" {
  expect is_allowed(workshop(), "sam", state => state.settings.wear_above_power = 99)
  expect not is_allowed(workshop(), "ann", state => state.settings.wear_above_power = 99)
}

test "only a steward changes a material" {
  raised = Material { max_power: 100 }
  expect is_allowed(workshop(), "sam", state => state.materials.put("plywood", raised))
  expect not is_allowed(workshop(), "ann", state => state.materials.put("plywood", raised))
  expect not is_allowed(workshop(), "ann", state => state.materials.remove("plywood"))
}

test "only a steward changes an allowance" {
  more = Allowance { monthly_minutes: 600 }
  expect is_allowed(workshop(), "sam", state => state.allowances.put("ann", more))
  expect not is_allowed(workshop(), "ann", state => state.allowances.put("ann", more))
}

test "only its member orders a job" {
  expect is_allowed(with_quotes(), "ann", state => state.accept("a"))
  expect not is_allowed(with_quotes(), each("bo", "sam"), state => state.accept("a"))
  expect not is_allowed(workshop(), "bo", state => state.submit("a", "ann", 50))
}

test "only its member or a steward cancels a job" {
  (user_id, may) = each(("ann", true), ("sam", true), ("bo", false), ("key:1", false))
  expect is_allowed(with_quotes(), user_id, state => state.force("a", job => job.cancel())) == may
}

test "only the machine starts a job" {
  var before = with_quotes()
  before.accept("a")
  expect is_allowed(before, "key:1", state => state.start("a"))
  expect not is_allowed(before, each("ann", "sam"), state => state.start("a"))
}

test "only the machine or a steward ends a run, and its charge counts against the allowance" {
  var before = with_a_running()
  expect is_allowed(before, "key:1", state => state.end_run("a", :finished))
  expect is_allowed(before, "sam", state => state.end_run("a", :finished, :steward("sam")))
  expect not is_allowed(before, "ann", state => state.end_run("a", :finished, :steward("ann")))

  before.end_run("a", :finished)
  expect not is_allowed(before, "ann", state => state.accept("b"))
}

test "a run names who reported it, and that's never changed" {
  (user_id, named) = each(
    ("sam", Reporter.machine),
    ("sam", Reporter.steward("kim")),
    ("key:1", Reporter.steward("key:1")),
  )

  report: Report = :stopped(stop_at(40))
  var other = with_a_running()
  other.end_run("a", report, named)
  expect broken_rule(with_a_running(), user_id, state => state.take_job_from(other))
    == "a run names who reported it"

  var by_sam = with_a_running()
  by_sam.end_run("a", report, :steward("sam"))
  expect broken_rule(by_sam, user_id, state => state.take_job_from(other))
    == "a job keeps its runs, and never goes back"
}

test "only a steward forgives a run" {
  before = with_a_ended(:fault(stop_at(0)))
  expect is_allowed(before, "sam", state => state.force("a", job => job.forgive(1, "sam")))
  expect not is_allowed(
    before,
    each("ann", "key:1"),
    state => state.force("a", job => job.forgive(1, "sam")),
  )
}

test "a run is forgiven in the steward's own name, and that's never undone" {
  rule = "only a steward forgives a run, once and for good"
  unforgiven = with_a_ended(:fault(stop_at(40)))
  var by_kim = copy unforgiven, by_sam = copy unforgiven
  by_kim.force("a", job => job.forgive(1, "kim"))
  by_sam.force("a", job => job.forgive(1, "sam"))
  expect broken_rule(unforgiven, "sam", state => state.take_job_from(by_kim)) == rule
  expect broken_rule(by_kim, "sam", state => state.take_job_from(by_sam)) == rule
  expect broken_rule(by_sam, "sam", state => state.take_job_from(unforgiven)) == rule
}

test "no job goes ahead while its member is shut out" {
  var before = with_quotes(), after = with_a_running()
  before.accept("a")
  var tx = saved_state.fake_tx("key:1", Moment.epoch())
  member = members.add_account(edit tx, "ann", members.no_password(), database).id
  before.give_job_to(member)
  after.give_job_to(member)
  saved_state.run_rules(before, after, edit tx)
  expect tx.broken_rule is none

  members.disable(edit tx, member, members.allowed_by_app(), database)
  saved_state.run_rules(before, after, edit tx)
  expect tx.broken_rule.map(rule => "{rule.text()}")
    == "no job goes ahead while its member is shut out"
}

// The rules on time.

test "a quote is dated when it's made, and keeps that date" {
  postdated = Private("ann", Job("strip", "plywood", plan_at(80), Moment.epoch() + 1ms))
  expect "a quote is dated when it's made" == broken_rule(workshop(), "ann", state => {
    state.submit("a", "ann", 80)
    state.jobs.put("a", postdated)
  })

  expect broken_rule(with_quotes(), "ann", state => state.jobs.put("a", postdated))
    == "a job keeps its member and its quote"
}

test "a quote is accepted only before its time is up" {
  expect broken_rule(with_quotes(), "ann", state => state.accept("a"), age: 168h - 1ms) is none
  expect broken_rule(with_quotes(), "ann", state => state.accept("a"), age: each(168h, 1_000_000h))
    == "a quote is accepted only before its time is up"
}

test "a quote expires only once its time is up" {
  expect broken_rule(with_quotes(), "ann", state => state.expire("a"), age: 168h) is none
  expect broken_rule(with_quotes(), "ann", state => state.expire("a"), age: 168h - 1ms)
    == "a quote expires only once its time is up"
}

// The rules on charges.

test "a run is charged by the job's own meter, at the time that it ends" {
  rule = "a run is charged for just its new path"
  report: Report = :stopped(stop_at(40))
  expect is_allowed(with_a_running(), "key:1", state => state.end_run("a", report))

  // This meter has the same total, but runs through the line twice as fast.
  own = plan_at(80).meter
  hasty = Meter { ..own, steps: [meter.Step { ..own.steps[0], length: 50_000 }] }
  (used, moment) = each((hasty, Moment.epoch()), (own, Moment.epoch() - 1ms))
  expect rule == broken_rule(with_a_running(), "key:1", state => {
    state.force("a", job => job.end_run(used, report, :machine, moment))
  })
}

test "time is held only if it fits the allowance" {
  var before = with_quotes()
  before.accept("a")
  expect broken_rule(before, "ann", state => state.accept("b"))
    == "time is held only if it fits the allowance"
}

test "two quotes that fit one at a time aren't accepted in one change" {
  expect "a change's holds fit the allowance together"
    == broken_rule(with_quotes(), "ann", state => {
      for id in ["a", "b"] { state.accept(id) }
    })
}

// The rules on quotas.

test "a member has at most 200 open jobs" {
  expect is_allowed(workshop(), "ann", state => for i in 0..200 { state.submit("{i}", "ann", 9) })
  expect not is_allowed(
    workshop(),
    "ann",
    state => for i in 0..201 { state.submit("{i}", "ann", 9) },
  )
}

// A closed job is kept for good, and no steward can free its memory. 20 quotes a week for five
// years are 5,220.
test "a member has at most 10,000 jobs, however they ended" {
  var before = with_quotes()
  match each(Status.all.filter(status => not status.is_open)) {
    :canceled => before.force("a", job => job.cancel())
    :expired => before.expire("a")
    :finished => before = with_a_ended(:finished)
    else => panic("there's another way for a job to end")
  }

  closed = before.jobs.get("a") else panic("the test made that job")
  for i in 0..9997 { before.jobs.put("{i}", closed) }
  expect is_allowed(before, "ann", state => state.submit("c", "ann", 9))
  before.submit("c", "ann", 9)
  expect not is_allowed(before, "ann", state => state.submit("d", "ann", 9))

  // A member who had more before this limit can still use them, and nobody else is held up.
  before.submit("d", "ann", 9)
  expect is_allowed(before, "ann", state => state.force("d", job => job.cancel()))
  expect is_allowed(before, "bo", state => state.submit("e", "bo", 9))
}
