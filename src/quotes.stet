// Makes a job, by pricing its drawing and saving that as a quote.
import error
import format { Flat }
import json { Json }
import runtime
import server/config
import server/http { Created, Reply, Request, Response, SignedIn }
import server/private_rows { Private }
import server/verbs { Verbs }
import ./access { Entry }
import ./allowances { Balance }
import ./drawing { Layer, max_layers, max_segments }
import ./job { Job }
import ./job_view { JobView, view_of }
import ./materials { MaterialName }
import ./plan { Plan }
import ./pricing { NoLength, Settings }
import ./state { database }

// The limits of a route that takes or sends a whole drawing.
pub const whole_drawing = http.Options { max_body: 8 << 20, cpu: 2s }

pub fn add_routes(edit router: http.Router<Text>) {
  router.with(whole_drawing, group => group.write("POST /jobs", submit))
}

pub type JobName = Text where 1 <= it.char_count() <= 100

pub type Layers = List<Layer>
  where 1 <= it.size <= max_layers and it.all(layer => not layer.segments.is_empty()),
    "must have 1 to 100 layers, each with a segment"

pub data NewJob is Json { name: JobName, material: MaterialName, layers: Layers }

data Quoted is Json {
  job: Flat<JobView>,
  fits_allowance: Bool,
  allowance: Balance,
  size_mm: (F64, F64)?,
}

// New quotes leave this many bytes of memory free. Sending, charging or canceling the largest job
// takes a few copies of its plan, which is about 6 MB. Quotes that are sent together may all find
// room before any is saved, and a larger server works on more of them at once.
fn working_memory() -> Int { max(32 << 20, (runtime.read(:memory_limit) else 0) / 8) }

fn submit(caller: SignedIn<Text>, request: Request, new: NewJob) -> Response {
  quote(caller, request, new)
}

// Every job is made here, so a drawing costs the same however it was sent.
pub fn quote(
  caller: SignedIn<Text>,
  request: Request,
  new: NewJob,
  size_mm: (F64, F64)? = none,
) -> Response {
  if new.layers.sum(layer => layer.segments.size) > max_segments {
    fail error.new(413, "A job may have {max_segments} segments.", code: "too_many_segments")
  }

  settings = database.state().settings
  priced = request.compute(() => price(settings, new.layers))
  if not config.has_memory_for_growth(working_memory()) {
    fail error.new(507, "there's no room for another drawing", code: "memory")
  }

  database.write(request, caller, (state, tx) => {
    plan = priced.to_save()
    allowance = allowances.balance(state, tx.user_id, tx.now)
    job = Job(new.name, new.material, plan, tx.now)
    materials.check_power(state, job)

    id = tx.new_id()
    state.jobs.insert(id, Private(tx.user_id, job))
    state.plans.insert(id, Private(tx.user_id, plan))
    view = view_of(Entry { id, member: tx.user_id, job })
    fits_allowance = job.fits(allowance.available_ms)
    Created(Quoted { job: Flat(view), fits_allowance, allowance, size_mm }).respond()
  })
}

// This carries what's proved of a new plan into the change that saves it. The claim isn't on Plan,
// which would then be measured again at each start, perhaps by a release that rounds differently.
type Priced { plan: Plan }
  claim pricing.follows(@plan.meter, @plan.layers)

fn Priced.to_save(self) -> read Plan {
  claim pricing.follows(result.meter, result.layers)

  @plan
}

fn price(settings: Settings, layers: [Layer]) -> Priced {
  claim if succeeds { identical(result.plan.layers, layers) }

  meter = pricing.meter_for(settings, layers) catch NoLength(dot) {
    fail error.new(
      400,
      "Segment {dot.segment} of layer {dot.layer} has no length.",
      code: "no_length",
    )
  }

  Priced { plan: Plan { layers: copy layers, meter } }
}
