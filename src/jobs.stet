// The routes by which members see and look after their jobs, once those have been quoted.
import json { Json }
import server/http { Request, Response, SignedIn }
import server/saved_state { Tx }
import server/verbs { Verbs }
import ./access
import ./allowances
import ./drawing { Layer }
import ./job { bad_layer }
import ./job_view { JobPage, JobView, page_of, view_of }
import ./machine_keys { open_to_machine }
import ./materials
import ./meter { cost_only_grows }
import ./paging { Wanted }
import ./quotes { whole_drawing }
import ./state { database, only_cancels, State }

pub fn add_routes(edit router: http.Router<Text>) {
  router.read("GET /jobs", list)
  router.write("POST /jobs/:id/accept", accept)
  router.write("POST /jobs/:id/resume", resume)
  router.write("POST /jobs/:id/cancel", cancel)
  router.with(open_to_machine, group => group.read("GET /jobs/:id", show))
  router.with(whole_drawing, group => {
    group.with(open_to_machine, inner => inner.read("GET /jobs/:id/layers", show_layers))
  })
}

fn accept(caller: SignedIn<Text>, request: Request, id: Str) -> Response {
  database.write(request, caller, (state, tx) => {
    var entry = access.entry_to(:order, state, access.writer_for(tx), id)
    entry.job.check_in_time(tx.now)
    materials.check_power(state, entry.job)
    entry.job.accept(allowances.balance(state, entry.member, tx.now).available_ms)
    state.save(entry)
    http.json_of(200, view_of(entry))
  })
}

// This isn't an Int, since a number that's too large for one is still just a bad layer.
type WholeNumber = json.Number
  where it.source.trim_prefix("-").bytes.all(byte => byte.is_digit()),
    "must be a whole number, without a point or an exponent"

data Resumption is Json { from_layer: WholeNumber? }

fn resume(
  caller: SignedIn<Text>,
  request: Request,
  id: Str,
  body: http.Body,
  resumption: http.Later<Resumption>,
) -> Response {
  from_layer = if body.bytes.is_empty() { none } else { resumption.read().from_layer }
  database.write(request, caller, (state, tx) => {
    viewer = access.writer_for(tx)
    var entry = access.entry_to(:order, state, viewer, id)
    materials.check_power(state, entry.job)
    entry.job.resume()
    if from_layer is some(number) {
      layer = number.int() else fail bad_layer()
      job_meter = access.meter(state, viewer, id)
      spec stopped_at = entry.job.reached
      entry.job.skip_to(layer, job_meter.layer_count)

      // The job's charges are still within the cost of the path that's behind it.
      proof cost_only_grows(job_meter, stopped_at, entry.job.reached)
    }

    state.save(entry)
    http.json_of(200, view_of(entry))
  })
}

fn cancel(caller: SignedIn<Text>, request: Request, id: Str) -> Response {
  database.write(request, caller, (state, tx) => {
    var entry = access.entry_to(:cancel, state, access.writer_for(tx), id)
    entry.job.cancel()
    state.save(entry)
    http.json_of(200, view_of(entry))
  })
}

// Cancels each of a member's open jobs that isn't running.
pub fn cancel_waiting(edit state: State, tx: Tx, member: Str) {
  claim only_cancels(old state, state)

  viewer = access.writer_for(tx)
  for id in state.jobs.all_with_key(it => it.open_segments, member).keys() {
    invariant only_cancels(old state, state)

    var entry = access.entry_to(:cancel, state, viewer, id)
    if entry.job.status is :running { continue }
    entry.job.cancel()
    state.save(entry)
  }
}

// The caller's own jobs, newest first.
fn list(caller: SignedIn<Text>, request: Request, wanted: Wanted) -> JobPage {
  database.read(request, state => {
    viewer = access.viewer_for(caller)
    page_of(state.jobs.all_with_key(it => it.member, caller.id).reversed(), viewer, wanted)
  })
}

fn show(caller: SignedIn<Text>, request: Request, id: Str) -> JobView {
  database.read(request, state => view_of(access.entry(state, access.viewer_for(caller), id)))
}

data Drawing is Json { layers: List<Layer> }

fn show_layers(caller: SignedIn<Text>, request: Request, id: Str) -> Drawing {
  database.read(request, state => {
    Drawing { layers: access.layers(state, access.viewer_for(caller), id) }
  })
}
