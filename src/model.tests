// Compares the server with a plain model of the rules, over generated sequences of requests.
//
// The model sees a job's path as pieces of 20 mm, which it prices by hand when the job is quoted.
// It remembers which pieces have been cut or skipped, and keeps a list of what was charged.
import json
import time
import server/scenarios { day, kill, Reply, start, TestClient, wait }
import ./drawing { Layer }
import ./svg/samples { file_with }
import ./workshop {
  enroll, finished, id_of, log_in, new_machine, set_allowance, strip, svg_job, with_server,
}

type Member = ann | bo
type Drawing = strip | panel | svg_strip
type Slot = Int where 0 <= it <= 3
type Reach = Int where 0 <= it <= 25  // how far a run gets, in 25ths of the path
type RunNumber = Int where 1 <= it <= 3
type LayerNumber = Int where -1 <= it <= 2
type Minutes = Int where 0 <= it <= 3
type WearFactor = Int where 0 <= it <= 2  // the wear at full power, as a multiple of the cutting

table Limit | power: Int {
  both      | 100
  strip     | 50
  neither   | 49
}

type Step =
  | accept(Slot)
  | begin(Slot)              // resume if need be, and start
  | cut(Slot, Reach, Bool)   // begin if need be, and end there, by a fault or not
  | skip(Slot, LayerNumber)  // resume from that layer
  | forgive(Slot, RunNumber)
  | replace(Slot, Member, Drawing)  // cancel, and get a new quote
  | meddle(Slot)                    // the other member tries to order it and to cancel it
  | shut_out(Member)                // and let back in, once the machine has tried their jobs
  | set_limit(Limit)
  | set_allowance(Member, Minutes)
  | set_settings(WearFactor, Bool)  // and whether travel is slow
  | next_month
  | four_days
  | crash

type Steps = List<Step> where it.size <= 30

// Two passes of two lines at full power, and then half of a circle at 50%. Each is 100 mm long.
const panel = """
  \{"name":"panel","material":"plywood","layers":[
    \{"speed":20,"power":100,"passes":2,"segments":[
      \{"type":"line","from":[90,0],"to":[190,0]},
      \{"type":"line","from":[190,90],"to":[90,90]}]},
    \{"speed":20,"power":50,"passes":1,"segments":[
      \{"type":"arc","center":[121.830989,240],"radius":31.830989,"start_angle":180,"sweep":180}]}]}
  """

// What `POST /jobs` would be sent for it.
fn Drawing.body(self) -> Text {
  if self is :panel { panel } else { strip(50) }
}

fn Drawing.submit(self, client: TestClient) -> Reply {
  if self is not :svg_strip { return client.post("/jobs", @body()) }
  file = file_with("<path d='M0 100h100' stroke='red'/>")
  client.post("/jobs/svg", svg_job(file, `{"color":"red","speed":10,"power":50,"passes":2}`))
}

fn layers_in(body: Str) -> List<Layer> { json.parse(body).at("layers").decode<List<Layer>>() }

// One pass of one segment, and the travel to it.
type Stroke { layer: Int, pass: Int, segment: Int, travel_mm: Int, cutting_ms: Int, power: Int }

fn Drawing.strokes(self) -> List<Stroke> {
  cool = Stroke { layer: 0, pass: 0, segment: 0, travel_mm: 0, cutting_ms: 10_005, power: 50 }
  hot = Stroke { ..cool, travel_mm: 90, cutting_ms: 5010, power: 100 }
  match self {
    :strip | :svg_strip => [cool, Stroke { ..cool, pass: 1, travel_mm: 100 }]
    :panel => [
      hot,
      Stroke { ..hot, segment: 1 },
      Stroke { ..hot, pass: 1 },
      Stroke { ..hot, pass: 1, segment: 1 },
      Stroke { ..hot, layer: 1, travel_mm: 150, power: 50 },
    ]
  }
}

type Status = quoted | accepted | running | stopped | finished | canceled | expired

type ModelJob {
  path: Text,
  member: Member,
  drawing: Drawing,
  piece_ms: List<Int>,
  status: Status = :quoted,
  days_old: Int = 0,
  runs: Int = 0,
  cut: Set<Int> = Set(),
  skipped: Set<Int> = Set(),
}

fn ModelJob.is_left(self, piece: Int) -> Bool { not @cut.has(piece) and not @skipped.has(piece) }

// The first piece that's still to be cut.
fn ModelJob.next_piece(self) -> Int { @cut.size + @skipped.size }

fn ModelJob.held_ms(self) -> Int {
  if @status is :quoted | :finished | :canceled | :expired { return 0 }
  @piece_ms.sum() - @cut.keys().sum(piece => @piece_ms[piece])
}

// A report of a run that cut this many pieces.
fn ModelJob.report(self, pieces: Int, is_fault: Bool) -> Text {
  stroke = @drawing.strokes().get(pieces / 5) else return finished
  at = json.object()
    .put("layer", stroke.layer)
    .put("pass", stroke.pass)
    .put("segment", stroke.segment)
    .put("along_mm", pieces % 5 * 20)
  json.object().put("outcome", if is_fault { "fault" } else { "stopped" }).object("at", at).finish()
}

type Charge {
  job: Text,
  member: Member,
  run: Int,
  month: Text,
  ms: Int,
  is_fault: Bool,
  is_forgiven: Bool = false,
}

type Account { client: TestClient, allowance_ms: Int, highest_allowance_ms: Int }

type Model {
  accounts: List<Account>,  // by Member
  sam: TestClient,
  machine: TestClient,
  jobs: List<ModelJob> = [],
  charges: List<Charge> = [],
  days_gone: Int = 0,
  limit: Int = 80,
  wear_factor: Int = 1,
  travel_speed: Int = 300,
}

// The error's code, or "ok".
fn outcome(reply: Reply) -> Text {
  if reply.status() is 200 | 201 { "ok" } else { reply.text_at("error") }
}

fn Model.client(self, member: Member) -> TestClient { @accounts[Int(member)].client }

// Such as "2027-03".
fn Model.month(self) -> Text {
  first_day = time.parse("2027-03-01T09:00:00Z") else panic("that's a time")
  time.format(first_day + @days_gone * day).first_bytes(7)
}

fn Model.is_too_hot(self, drawing: Drawing) -> Bool {
  drawing.strokes().any(stroke => stroke.power > @limit)
}

fn Model.charged_ms(self, member: Member) -> Int {
  @charges
    .filter(
      charge => charge.member == member and charge.month == @month() and not charge.is_forgiven
    )
    .sum(charge => charge.ms)
}

fn Model.held_ms(self, member: Member) -> Int {
  @jobs.filter(job => job.member == member).sum(job => job.held_ms())
}

fn Model.available_ms(self, member: Member) -> Int {
  max(@accounts[Int(member)].allowance_ms - @charged_ms(member) - @held_ms(member), 0)
}

// A stroke's first piece includes the travel to it. At 2,000 mm/s², speeding up and slowing down
// add half a millisecond for each mm/s.
fn Model.price(self, drawing: Drawing) -> List<Int> {
  drawing.strokes().flat_map(stroke => {
    cruise_ms = stroke.travel_mm * 1000 / @travel_speed
    travel_ms = if stroke.travel_mm == 0 { 0 } else { cruise_ms + @travel_speed / 2 }
    ms = stroke.cutting_ms / 5 * if stroke.power == 100 { 1 + @wear_factor } else { 1 }
    List.filled_by(5, i => if i == 0 { travel_ms + ms } else { ms })
  })
}

fn Model.new_job(self, member: Member, drawing: Drawing) -> ModelJob? {
  reply = drawing.submit(@client(member))
  expect outcome(reply) == if @is_too_hot(drawing) { "power_over_limit" } else { "ok" }
  if @is_too_hot(drawing) { return none }

  piece_ms = @price(drawing)
  expect reply.int_at("quote.total_ms") == piece_ms.sum()
  expect reply.json_at("fits_allowance") == "{piece_ms.sum() <= @available_ms(member)}"
  ModelJob { path: "/jobs/{reply.text_at("id")}", member, drawing, piece_ms }
}

// Accepts, resumes or starts a job, which has to be within its limit and have the status `from`.
fn Model.advance(edit self, slot: Slot, verb: Str, from: Status, to: Status) {
  job = @jobs[slot]
  expected = if from is :quoted and job.status is :expired {
    "quote_expired"
  } else if @is_too_hot(job.drawing) {
    "power_over_limit"
  } else if job.status != from {
    "wrong_status"
  } else if from is :quoted and job.piece_ms.sum() > @available_ms(job.member) {
    "over_allowance"
  } else {
    "ok"
  }

  client = if to is :running { @machine } else { @client(job.member) }
  expect outcome(client.post("{job.path}/{verb}", "")) == expected
  if expected == "ok" { @jobs[slot].status = to }
}

fn Model.accept(edit self, slot: Slot) { @advance(slot, "accept", :quoted, :accepted) }

fn Model.begin(edit self, slot: Slot) {
  @advance(slot, "resume", :stopped, :accepted)
  @advance(slot, "start", :accepted, :running)
}

fn Model.skip(edit self, slot: Slot, layer: LayerNumber) {
  job = @jobs[slot]
  strokes = job.drawing.strokes()
  expected = if @is_too_hot(job.drawing) {
    "power_over_limit"
  } else if job.status is not :stopped {
    "wrong_status"
  } else if layer > strokes[job.next_piece() / 5].layer and strokes.any(it => it.layer == layer) {
    "ok"
  } else {
    "bad_layer"
  }

  body = json.object().put("from_layer", layer).finish()
  expect outcome(@client(job.member).post("{job.path}/resume", body)) == expected
  if expected != "ok" { return }

  @jobs[slot].status = :accepted
  for piece in 0..job.piece_ms.size {
    if job.is_left(piece) and strokes[piece / 5].layer < layer { @jobs[slot].skipped.add(piece) }
  }
}

fn Model.cut(edit self, slot: Slot, reach: Reach, is_fault: Bool) {
  @begin(slot)
  month = @month()
  edit job = @jobs[slot]
  pieces = job.piece_ms.size * reach / 25
  reply = @machine.put("{job.path}/runs/{job.runs + 1}", job.report(pieces, is_fault))
  expect outcome(reply) == if job.status is :running { "ok" } else { "not_found" }
  if job.status is not :running { return }

  job.runs += 1
  job.status = if pieces < job.piece_ms.size { :stopped } else { :finished }
  var ms = 0
  for piece in 0..pieces {
    if not job.is_left(piece) { continue }
    ms += job.piece_ms[piece]
    job.cut.add(piece)
  }

  @charges.push(Charge {
    job: job.path,
    member: job.member,
    run: job.runs,
    month,
    ms,
    is_fault: is_fault and job.status is :stopped,
  })
}

fn Model.forgive(edit self, slot: Slot, run: RunNumber) {
  path = @jobs[slot].path
  got = outcome(@sam.post("{path}/runs/{run}/forgive", ""))
  edit charge = @charges.first_where(it => it.job == path and it.run == run) else {
    expect got == "not_found"
    return
  }

  expect got
    == if not charge.is_fault {
      "not_a_fault"
    } else if charge.is_forgiven {
      "already_forgiven"
    } else {
      "ok"
    }

  if charge.is_fault { charge.is_forgiven = true }
}

// A running job can't be canceled, so it keeps its slot.
fn Model.replace(edit self, slot: Slot, member: Member, drawing: Drawing) {
  job = @jobs[slot]
  works = job.status is :quoted | :accepted | :stopped
  expect outcome(@client(job.member).post("{job.path}/cancel", ""))
    == if works { "ok" } else { "wrong_status" }
  if job.status is :running { return }
  if works { @jobs[slot].status = :canceled }
  if @new_job(member, drawing) is some(quoted) { @jobs[slot] = quoted }
}

fn Model.shut_out(edit self, member: Member) {
  path = "/members/{id_of(member.name)}/access"
  expect outcome(@sam.put(path, `{"shut_out":true}`)) == "ok"
  for edit job in @jobs {
    if job.member != member { continue }
    if job.status is :quoted | :accepted | :stopped { job.status = :canceled }
    expect outcome(@machine.post("{job.path}/start", "")) != "ok"
  }

  expect outcome(@sam.put(path, `{"shut_out":false}`)) == "ok"
  expect @client(member).get("/jobs").status() == 401
  @accounts[Int(member)].client = log_in(member.name)
}

fn Model.pass_days(edit self, days: Int) {
  wait(days * day)
  @days_gone += days
  for edit job in @jobs {
    job.days_old += days
    if job.status is :quoted and job.days_old >= 7 { job.status = :expired }
  }

  for member in Member.all { @accounts[Int(member)].client = log_in(member.name) }
  @sam = log_in("sam")
}

fn Model.take_step(edit self, step: Step) {
  match step {
    :accept(slot) => @accept(slot)
    :begin(slot) => @begin(slot)
    :cut(slot, reach, is_fault) => @cut(slot, reach, is_fault)
    :skip(slot, layer) => @skip(slot, layer)
    :forgive(slot, run) => @forgive(slot, run)
    :replace(slot, member, drawing) => @replace(slot, member, drawing)
    :meddle(slot) => for verb in ["accept", "resume", "cancel"] {
      other = @client(if @jobs[slot].member is :ann { :bo } else { :ann })
      expect outcome(other.post("{@jobs[slot].path}/{verb}", "")) == "not_found"
    }
    :shut_out(member) => @shut_out(member)
    :set_limit(limit) => {
      body = json.object().put("max_power", limit.power).finish()
      expect outcome(@sam.put("/materials/plywood", body)) == "ok"
      @limit = limit.power
    }
    :set_allowance(member, minutes) => {
      set_allowance(member.name, minutes)
      edit account = @accounts[Int(member)]
      account.allowance_ms = minutes * 60_000
      account.highest_allowance_ms = max(account.highest_allowance_ms, account.allowance_ms)
    }
    :set_settings(wear_factor, is_slow) => {
      @wear_factor = wear_factor
      @travel_speed = if is_slow { 200 } else { 300 }
      body = json.object()
        .put("wear_percent_at_full_power", 100 * wear_factor)
        .put("travel_speed", @travel_speed)
      expect outcome(@sam.patch("/settings", body.finish())) == "ok"
    }
    :next_month => @pass_days(31)
    :four_days => @pass_days(4)
    :crash => {
      kill()
      start([])
    }
  }
}

fn Model.compare(self) {
  for member in Member.all {
    balance = @client(member).get("/allowance")
    expect balance.int_at("charged_ms") == @charged_ms(member)
    expect balance.int_at("held_ms") == @held_ms(member)
    expect balance.int_at("available_ms") == @available_ms(member)
    expect balance.int_at("charged_ms") + balance.int_at("held_ms")
      <= @accounts[Int(member)].highest_allowance_ms
  }

  for job in @jobs {
    shown = @client(job.member).get(job.path)
    paid = @charges.filter(charge => charge.job == job.path and not charge.is_forgiven)
    expect shown.text_at("status") == job.status.name
    expect shown.contains("expires_at") == (job.status is :quoted)
    expect shown.int_at("quote.total_ms") == job.piece_ms.sum()
    expect shown.int_at("charged_ms") == paid.sum(charge => charge.ms)

    // The machine is given the drawing that was quoted, for as long as it may be cut.
    given = @machine.get("{job.path}/layers")
    if job.status is :finished | :canceled | :expired {
      expect outcome(given) == "not_found"
    } else {
      expect layers_in(given.body) == layers_in(job.drawing.body())

      // It's told to go on from the first piece that hasn't been cut or skipped.
      stroke = job.drawing.strokes()[job.next_piece() / 5]
      expect shown.int_at("cut_from.layer") == stroke.layer
      expect shown.int_at("cut_from.pass") == stroke.pass
      expect shown.int_at("cut_from.segment") == stroke.segment
      expect shown.json_at("cut_from.along_mm") == "{job.next_piece() % 5 * 20}.000"
    }
  }

  expect @machine.get("/queue").int_at("jobs.size")
    == @jobs.count(job => job.status is :accepted | :running)
  forgivable = @charges.filter(charge => charge.is_fault and not charge.is_forgiven)
  expect @sam.get("/faults").int_at("jobs.size")
    == Set.of(forgivable.map(charge => charge.job)).size
}

// Ann starts with two strips accepted and a third that doesn't fit, and Bo with a panel accepted.
fn follow(steps: [Step]) {
  with_server(() => {
    accounts = Member.all.map(member => Account {
      client: enroll(member.name, 1),
      allowance_ms: 60_000,
      highest_allowance_ms: 60_000,
    })

    var model = Model { accounts, sam: log_in("sam"), machine: new_machine() }
    model.take_step(:set_limit(:both))
    for slot in 0..4 {
      job = if slot == 1 { model.new_job(:bo, :panel) } else { model.new_job(:ann, :strip) }
      model.jobs.push(job else panic("the limit allows both drawings"))
      model.accept(slot)
    }

    for step in steps {
      model.take_step(step)
      model.compare()
    }
  })
}

test "charges and holds agree with the model" (steps: Steps) with scenarios {
  set_time_limit(5m)
  follow(steps)
}

// A quick run draws few sequences, and seldom one that goes this deep.
test "a panel keeps its price through faults, new settings, a new month and a cut allowance"
    with scenarios {
  follow([
    :cut(1, 7, true),
    :set_settings(2, true),
    :cut(1, 3, true),
    :forgive(1, 1),
    :forgive(1, 1),
    :begin(1),
    :replace(1, :bo, :strip),
    :set_allowance(:bo, 0),
    :next_month,
    :crash,
    :set_limit(:strip),
    :cut(1, 22, false),
    :forgive(1, 3),
    :begin(1),
    :meddle(1),
    :set_limit(:both),
    :cut(1, 25, false),
    :replace(1, :bo, :panel),
    :accept(1),
    :set_allowance(:bo, 2),
    :accept(1),
    :cut(1, 13, true),
    :replace(1, :ann, :panel),
  ])
}

test "a panel that skips pays for none of that, through faults, forgiving and a new month"
    with scenarios {
  follow([
    :skip(1, 1),
    :cut(1, 7, true),
    :skip(1, 0),
    :skip(1, 2),
    :set_limit(:strip),
    :skip(1, 1),
    :set_limit(:both),
    :set_settings(2, true),
    :skip(1, 1),
    :crash,
    :cut(1, 12, true),
    :forgive(1, 1),
    :skip(1, 1),
    :next_month,
    :cut(1, 22, true),
    :forgive(1, 3),
    :cut(1, 25, false),
    :skip(1, 1),
    :replace(1, :bo, :panel),
    :accept(1),
    :cut(1, 0, false),
    :skip(1, 1),
    :shut_out(:bo),
  ])
}

test "of a quote and jobs that are accepted, running and stopped, only the quote runs out of time"
    with scenarios {
  follow([
    :cut(0, 7, false),
    :begin(1),
    :set_allowance(:ann, 3),
    :four_days,
    :four_days,
    :accept(3),
    :accept(2),
    :cut(0, 25, false),
    :cut(1, 25, false),
    :cut(2, 25, false),
    :replace(3, :ann, :strip),
    :four_days,
    :accept(3),
  ])
}

test "shutting one member out leaves the other's jobs, and faults can still be forgiven"
    with scenarios {
  follow([
    :cut(0, 7, true),
    :cut(1, 7, false),
    :begin(2),
    :shut_out(:ann),
    :forgive(0, 1),
    :cut(2, 9, false),
    :cut(1, 25, false),
    :shut_out(:bo),
    :shut_out(:ann),
  ])
}

test "a job from a file is limited, charged, forgiven and expired as any other is" with scenarios {
  follow([
    :replace(0, :ann, :svg_strip),
    :accept(0),
    :cut(0, 7, true),
    :forgive(0, 1),
    :meddle(0),
    :cut(0, 25, false),
    :replace(3, :bo, :svg_strip),
    :set_limit(:neither),
    :replace(0, :ann, :svg_strip),
    :next_month,
  ])
}
