// Compares the server with a plain model of the rules, over generated sequences of requests.
//
// Every job is a strip at 50% power, which the model sees as ten pieces of 20 mm. It remembers
// which pieces have been cut, and keeps a list of what was charged for them.
import server/scenarios { day, TestClient, wait }
import ./workshop { ended, enroll, finished, log_in, new_machine, strip, with_server }

type Slot = Int where 0 <= it <= 2
type Pieces = Int where 0 <= it <= 10
type RunNumber = Int where 1 <= it <= 3

type Step =
  | accept(Slot)
  | cut(Slot, Pieces, Bool)  // resume if need be, start, and end there, by a fault or not
  | forgive(Slot, RunNumber)
  | replace(Slot)    // cancel, and get a new quote
  | set_limit(Bool)  // whether it's high enough
  | next_month

type Steps = List<Step> where it.size <= 30

const quote_ms = 20_493

// The sixth piece begins the second pass, so it includes the travel back.
fn piece_ms(piece: Int) -> Int {
  if piece == 5 { 2001 + 483 } else { 2001 }
}

type Charge { job: Text, run: Int, month: Int, ms: Int, is_fault: Bool, is_forgiven: Bool = false }
type ModelJob { path: Text, is_active: Bool = false, runs: Int = 0, cut: Set<Int> = Set() }

type Model {
  ann: TestClient,
  sam: TestClient,
  machine: TestClient,
  jobs: List<ModelJob> = [],
  charges: List<Charge> = [],
  month: Int = 0,
  is_allowed: Bool = true,
}

fn Model.new_job(self) -> ModelJob {
  ModelJob { path: "/jobs/{@ann.post("/jobs", strip(50)).text_at("id")}" }
}

fn Model.charged_ms(self) -> Int {
  @charges
    .filter(charge => charge.month == @month and not charge.is_forgiven)
    .sum(charge => charge.ms)
}

fn Model.held_ms(self) -> Int {
  @jobs
    .filter(job => job.is_active)
    .sum(job => quote_ms - job.cut.keys().sum(piece => piece_ms(piece)))
}

fn Model.accept(edit self, slot: Slot) {
  fits = @charged_ms() + @held_ms() + quote_ms <= 60_000
  edit job = @jobs[slot]
  works = @is_allowed and fits and not job.is_active and job.runs == 0
  expect (@ann.post("{job.path}/accept", "").status() == 200) == works
  if works { job.is_active = true }
}

fn Model.cut(edit self, slot: Slot, pieces: Pieces, is_fault: Bool) {
  edit job = @jobs[slot]
  _ = @ann.post("{job.path}/resume", "")
  works = @is_allowed and job.is_active
  expect (@machine.post("{job.path}/start", "").status() == 200) == works
  if not works { return }

  job.runs += 1
  job.is_active = pieces < 10
  outcome = if is_fault { "fault" } else { "stopped" }
  report = if pieces < 10 { ended(outcome, pieces / 5, pieces % 5 * 20) } else { "{finished}" }
  expect @machine.put("{job.path}/runs/{job.runs}", report).status() == 200

  var ms = 0
  for piece in 0..pieces {
    if not job.cut.has(piece) { ms += piece_ms(piece) }
    job.cut.add(piece)
  }

  @charges.push(Charge {
    job: job.path,
    run: job.runs,
    month: @month,
    ms,
    is_fault: is_fault and pieces < 10,
  })
}

fn Model.forgive(edit self, slot: Slot, run: RunNumber) {
  path = @jobs[slot].path
  found = @charges.find_where(
    charge => charge.job == path
      and charge.run == run
      and charge.is_fault
      and not charge.is_forgiven
  )
  expect (@sam.post("{path}/runs/{run}/forgive", "").status() == 200) == (found is not none)
  if found is some(at) { @charges[at].is_forgiven = true }
}

fn Model.take_step(edit self, step: Step) {
  match step {
    :accept(slot) => @accept(slot)
    :cut(slot, pieces, is_fault) => @cut(slot, pieces, is_fault)
    :forgive(slot, run) => @forgive(slot, run)
    :replace(slot) => if @is_allowed {
      _ = @ann.post("{@jobs[slot].path}/cancel", "")
      @jobs[slot] = @new_job()
    }
    :set_limit(is_allowed) => {
      _ = @sam.put(
        "/materials/plywood",
        if is_allowed { `{"max_power":50}` } else { `{"max_power":49}` },
      )
      @is_allowed = is_allowed
    }
    // The scene begins on the first of a month, and 31 days lead to the next for years to come.
    :next_month => {
      wait(31 * day)
      @month += 1
      @ann = log_in("ann")
      @sam = log_in("sam")
    }
  }
}

test "charges and holds agree with the model" (steps: Steps) with scenarios {
  set_time_limit(5m)
  with_server(() => {
    var model = Model { ann: enroll("ann", 1), sam: log_in("sam"), machine: new_machine() }
    for _ in 0..3 { model.jobs.push(model.new_job()) }
    for slot in 0..2 { model.accept(slot) }
    for step in steps {
      model.take_step(step)
      balance = model.ann.get("/allowance")
      expect balance.int_at("charged_ms") == model.charged_ms()
      expect balance.int_at("held_ms") == model.held_ms()
      expect balance.int_at("charged_ms") + balance.int_at("held_ms") <= 60_000
    }
  })
}
