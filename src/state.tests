// These tests break each rule in `State.rules` on purpose. The routes never do, so nothing else
// would notice if a rule were weakened or removed.

import ./drawing { Layer }
import ./shapes { line }

// Returns whether the rules let `user_id` make this edit. Sam is the only steward.
fn is_allowed(before: State, user_id: Str, make_edit: fn(edit State)) -> Bool {
  role = if user_id == "sam" { access.steward_role } else { 0 }
  var after = copy before, tx = saved_state.fake_tx(user_id, Moment.epoch(), role)
  make_edit(edit after)
  saved_state.run_rules(before, after, edit tx)
  tx.broken_rule is none
}

fn workshop() -> State {
  var state = State {}
  state.materials.put("plywood", Material { max_power: 80 })
  state
}

test "only a steward changes a material" {
  raised = Material { max_power: 100 }
  expect is_allowed(workshop(), "sam", state => state.materials.put("plywood", raised))
  expect not is_allowed(workshop(), "ann", state => state.materials.put("plywood", raised))
  expect not is_allowed(workshop(), "ann", state => state.materials.remove("plywood"))
}

test "only a steward changes the settings" {
  expect is_allowed(workshop(), "sam", state => state.settings.wear_above_power = 99)
  expect not is_allowed(workshop(), "ann", state => state.settings.wear_above_power = 99)
}

test "only a steward changes an allowance" {
  more = Allowance { monthly_minutes: 600 }
  expect is_allowed(workshop(), "sam", state => state.allowances.put("ann", more))
  expect not is_allowed(workshop(), "ann", state => state.allowances.put("ann", more))
}

fn plan_at(power: Power) -> Plan {
  layer = Layer { speed: 10.0, power, passes: 2, segments: [line(0.0, 0.0, 100.0, 0.0)] }
  Plan { layers: [layer], meter: pricing.meter_for(Settings {}, [layer]) }
}

fn State.submit(edit self, id: Str, member: Str, power: Power) {
  @jobs.put(id, Private(member, Job("strip", "plywood", plan_at(power), Moment.epoch())))
  @plans.put(id, Private(member, plan_at(power)))
}

test "a job is within its material's power limit" {
  expect is_allowed(workshop(), "ann", state => state.submit("a", "ann", 80))
  expect not is_allowed(workshop(), "ann", state => state.submit("a", "ann", 81))
  expect not is_allowed(State {}, "ann", state => state.submit("a", "ann", 1))
}

test "a job's plan never changes" {
  var before = workshop()
  before.submit("a", "ann", 50)
  expect not is_allowed(before, "ann", state => state.plans.put("a", Private("ann", plan_at(51))))
  expect not is_allowed(before, "ann", state => state.plans.remove("a"))
}
