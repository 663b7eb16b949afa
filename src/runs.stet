// The routes by which the machine takes jobs and reports on them.
import error
import server/http { Request, Response, SignedIn }
import server/verbs { Verbs }
import ./access
import ./job { Report }
import ./job_view { JobPage, page_of, view_of }
import ./machine_keys
import ./materials
import ./paging { Wanted }
import ./state { database }

pub fn add_routes(edit router: http.Router<Text>) {
  router.with(machine_keys.open_to_machine, group => {
    group.read("GET /queue", show_queue)
    group.write("POST /jobs/:id/start", start)
    group.write("PUT /jobs/:id/runs/:number", report_end)
  })
}

// The jobs that are accepted or running, in the order that they were quoted.
fn show_queue(caller: SignedIn<Text>, request: Request, wanted: Wanted) -> JobPage {
  database.read(request, state => {
    viewer = access.viewer_for(caller)
    viewer.permit(:see_queue)
    page_of(state.jobs.all_by(it => it.queue), viewer, wanted)
  })
}

// The limit is checked again here, since a steward may have lowered it while the job waited.
fn start(caller: SignedIn<Text>, request: Request, id: Str) -> Response {
  database.write(request, caller, (state, tx) => {
    var entry = access.entry_to(:start, state, access.writer_for(tx), id)
    materials.check_power(state, entry.job)
    entry.job.start()
    state.save(entry)
    http.json_of(200, view_of(entry))
  })
}

// A report names its run, so that one that's repeated or arrives late can't end the next run. A
// steward may send it for a machine that has died.
fn report_end(
  caller: SignedIn<Text>,
  request: Request,
  id: Str,
  number: Int,
  report: Report,
) -> Response {
  database.write(request, caller, (state, tx) => {
    tx.allow_when_full()  // The cutting has already happened.
    viewer = access.writer_for(tx)
    var entry = access.entry_to(:report, state, viewer, id)
    if entry.job.current_run() == number {
      // allow(slow-guard): checking the meter takes milliseconds for the largest job, once a run.
      entry.job.end_run(access.meter(state, viewer, id), report, viewer.as_reporter(), tx.now)
      state.save(entry)
    } else if error.found(entry.job.ended_run(number)).report != report {
      fail error.conflict("That run has already ended in another way.", code: "already_reported")
    }

    http.json_of(200, view_of(entry))
  })
}
