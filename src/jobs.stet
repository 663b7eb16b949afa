// The routes by which members get quotes and look after their jobs.
import error
import format { Flat }
import json { Json }
import runtime
import server/config
import server/http { Created, Reply, Request, Response, SignedIn }
import server/private_rows { Private }
import server/saved_state { Tx }
import server/verbs { Verbs }
import ./access { Entry }
import ./allowances { Balance }
import ./drawing { Layer, max_layers, max_segments }
import ./job { bad_layer, Job, Plan }
import ./job_view { JobPage, JobView, view_of }
import ./machine_keys { open_to_machine }
import ./materials { MaterialName }
import ./meter { cost_only_grows }
import ./paging { Wanted }
import ./pricing { NoLength, Settings }
import ./svg_jobs
import ./state { database, only_cancels, State }

pub fn add_routes(edit router: http.Router<Text>) {
  router.read("GET /jobs", list)
  router.write("POST /jobs/:id/accept", accept)
  router.write("POST /jobs/:id/resume", resume)
  router.write("POST /jobs/:id/cancel", cancel)
  router.with(open_to_machine, group => group.read("GET /jobs/:id", show))

  // These handle a whole drawing.
  router.with(http.Options { max_body: 8 << 20, cpu: 2s }, group => {
    group.write("POST /jobs", submit)
    svg_jobs.add_routes(edit group)
    group.with(open_to_machine, inner => inner.read("GET /jobs/:id/layers", show_layers))
  })
}

pub type JobName = Text where 1 <= it.char_count() <= 100

pub type Layers = List<Layer>
  where 1 <= it.size <= max_layers and it.all(layer => not layer.segments.is_empty()),
    "must have 1 to 100 layers, each with a segment"

pub data NewJob is Json { name: JobName, material: MaterialName, layers: Layers }

data Quoted is Json {
  job: Flat<JobView>,
  fits_allowance: Bool,
  allowance: Balance,
  size_mm: (F64, F64)?,
}

// New quotes leave this many bytes of memory free. Sending, charging or canceling the largest job
// takes a few copies of its plan, which is about 6 MB. Quotes that are sent together may all find
// room before any is saved, and a larger server works on more of them at once.
fn working_memory() -> Int { max(32 << 20, (runtime.read(:memory_limit) else 0) / 8) }

fn submit(caller: SignedIn<Text>, request: Request, new: NewJob) -> Response {
  quote(caller, request, new)
}

// Every job is made here, so a drawing costs the same however it was sent.
pub fn quote(
  caller: SignedIn<Text>,
  request: Request,
  new: NewJob,
  size_mm: (F64, F64)? = none,
) -> Response {
  if new.layers.sum(layer => layer.segments.size) > max_segments {
    fail error.new(413, "A job may have {max_segments} segments.", code: "too_many_segments")
  }

  settings = database.state().settings
  priced = request.compute(() => price(settings, new.layers))
  if not config.has_memory_for_growth(working_memory()) {
    fail error.new(507, "there's no room for another drawing", code: "memory")
  }

  database.write(request, caller, (state, tx) => {
    plan = priced.to_save()
    allowance = allowances.balance(state, tx.user_id, tx.now)
    job = Job(new.name, new.material, plan, tx.now)
    materials.check_power(state, job)

    id = tx.new_id()
    state.jobs.insert(id, Private(tx.user_id, job))
    state.plans.insert(id, Private(tx.user_id, plan))
    view = view_of(Entry { id, member: tx.user_id, job })
    fits_allowance = job.fits(allowance.available_ms)
    Created(Quoted { job: Flat(view), fits_allowance, allowance, size_mm }).respond()
  })
}

// This carries what's proved of a new plan into the change that saves it. The claim isn't on Plan,
// which would then be measured again at each start, perhaps by a release that rounds differently.
type Priced { plan: Plan }
  claim pricing.follows(@plan.meter, @plan.layers)

fn Priced.to_save(self) -> read Plan {
  claim pricing.follows(result.meter, result.layers)

  @plan
}

fn price(settings: Settings, layers: [Layer]) -> Priced {
  claim if succeeds { identical(result.plan.layers, layers) }

  meter = pricing.meter_for(settings, layers) catch NoLength(dot) {
    fail error.new(
      400,
      "Segment {dot.segment} of layer {dot.layer} has no length.",
      code: "no_length",
    )
  }

  Priced { plan: Plan { layers: copy layers, meter } }
}

fn accept(caller: SignedIn<Text>, request: Request, id: Str) -> Response {
  database.write(request, caller, (state, tx) => {
    var entry = access.entry_to(:order, state, access.writer_for(tx), id)
    entry.job.check_in_time(tx.now)
    materials.check_power(state, entry.job)
    entry.job.accept(allowances.balance(state, entry.member, tx.now).available_ms)
    state.save(entry)
    http.json_of(200, view_of(entry))
  })
}

// This isn't an Int, since a number that's too large for one is still just a bad layer.
type WholeNumber = json.Number
  where it.source.trim_prefix("-").bytes.all(byte => byte.is_digit()),
    "must be a whole number, without a point or an exponent"

data Resumption is Json { from_layer: WholeNumber? }

fn resume(
  caller: SignedIn<Text>,
  request: Request,
  id: Str,
  body: http.Body,
  resumption: http.Later<Resumption>,
) -> Response {
  from_layer = if body.bytes.is_empty() { none } else { resumption.read().from_layer }
  database.write(request, caller, (state, tx) => {
    viewer = access.writer_for(tx)
    var entry = access.entry_to(:order, state, viewer, id)
    materials.check_power(state, entry.job)
    entry.job.resume()
    if from_layer is some(number) {
      layer = number.int() else fail bad_layer()
      job_meter = access.meter(state, viewer, id)
      spec stopped_at = entry.job.reached
      entry.job.skip_to(layer, job_meter.layer_count)

      // The job's charges are still within the cost of the path that's behind it.
      proof cost_only_grows(job_meter, stopped_at, entry.job.reached)
    }

    state.save(entry)
    http.json_of(200, view_of(entry))
  })
}

fn cancel(caller: SignedIn<Text>, request: Request, id: Str) -> Response {
  database.write(request, caller, (state, tx) => {
    var entry = access.entry_to(:cancel, state, access.writer_for(tx), id)
    entry.job.cancel()
    state.save(entry)
    http.json_of(200, view_of(entry))
  })
}

// Cancels each of a member's open jobs that isn't running.
pub fn cancel_waiting(edit state: State, tx: Tx, member: Str) {
  claim only_cancels(old state, state)

  viewer = access.writer_for(tx)
  for id in state.jobs.all_with_key(it => it.open_segments, member).keys() {
    invariant only_cancels(old state, state)

    var entry = access.entry_to(:cancel, state, viewer, id)
    if entry.job.status is :running { continue }
    entry.job.cancel()
    state.save(entry)
  }
}

// The caller's own jobs, newest first.
fn list(caller: SignedIn<Text>, request: Request, wanted: Wanted) -> JobPage {
  database.read(request, state => {
    viewer = access.viewer_for(caller)
    rows = state.jobs.all_with_key(it => it.member, caller.id).reversed()
    page = rows.page(wanted.from, wanted.limit, (id, stored) => {
      view_of(try access.read_entry(viewer, id, stored))
    })

    JobPage { jobs: page.items, next: page.next }
  })
}

fn show(caller: SignedIn<Text>, request: Request, id: Str) -> JobView {
  database.read(request, state => view_of(access.entry(state, access.viewer_for(caller), id)))
}

data Drawing is Json { layers: List<Layer> }

fn show_layers(caller: SignedIn<Text>, request: Request, id: Str) -> Drawing {
  database.read(request, state => {
    Drawing { layers: access.layers(state, access.viewer_for(caller), id) }
  })
}
